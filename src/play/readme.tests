// README.md shows what the program really does.
import server/scenarios
import ../testing/game { dialogue, heard, scenes, transcript, with_game }

test "the README's night is what's printed" with scenarios {
  with_game(() => {
    [dusk, _, dawn] = scenes(transcript("--seed 3", "throw it some bacon\nsleep\n"))
      else panic("there are two prompts before dawn")
    expect dusk.paragraphs[0]
      == "You fling a rasher of bacon out past the edge of the light. "
        + "You listen for it to land. It never lands."
    expect dusk.paragraphs[1] == "(That rules out 648. It could still be any of 312 creatures.)"
    expect dawn.paragraphs[0].ends_with("the Common Lonesome Spoondangler.")
    expect dawn.paragraphs[4].ends_with(
      "It was up a tree, and the bacon landed on its head. It wore it for a while."
    )
  })
}

test "the README's bet is what's printed" with scenarios {
  with_game(() => {
    story = dialogue("--seed 3 Ann Bo", "Bo bets it has two eyes\ncount its eyes\n")
    expect story.contains("\nBo bets that it has two eyes. That's worth 3 marshmallows.\n")
    expect story.contains("creatures.)\n\nBo wins 3 marshmallows: it has two eyes.\n")
    expect story.ends_with("\nMarshmallows won: Bo 3, Ann 0.")
  })
}

const readme: [u8] = embed "../../README.md"

test "the README's example runs as it's shown" with scenarios {
  text = readme.utf8_lossy()
  (_, some(rest)) = text.cut_text("### An example\n") else panic("README.md has changed")
  var input = "", shown = ""
  for line in rest.cut_text("\n#").0.lines() {
    if line.strip_prefix("    > ") is some(typed) {
      input.add("{typed}\n")
    } else if line.is_empty() or line.starts_with("    ") {
      shown.add("{line.trim_prefix("    ")}\n")
    }
  }

  with_game(() => { expect dialogue("--seed 3", input) == shown.trim() })
}

test "all that README.md suggests is acted on at once" {
  text = readme.utf8_lossy().words().list().join(" ")
  (_, some(rest)) = text.cut_text("in your own words: ") else panic("README.md has changed")
  for phrase in rest.cut('.').0.replace(" or ", ", ").split_text(", ") {
    // That one stands for any question, and the storyteller asks which.
    if phrase != "shout a question" { expect heard(phrase, []) is :act(_) }
  }

  expect heard("throw it some bacon", []) == :act(:throw(:bacon))
}
