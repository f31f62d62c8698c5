// README.md shows what the program really does.
import server/scenarios
import ../testing/game { dialogue, scenes, transcript, with_game }

test "the README's night is what's printed" with scenarios {
  with_game(() => {
    [dusk, _, dawn] = scenes(transcript("--seed 3", "throw it some bacon\nsleep\n"))
      else panic("there are two prompts before dawn")
    expect dusk.paragraphs[0]
      == "You fling a rasher of bacon out past the edge of the light. "
        + "You listen for it to land. It never lands."
    expect dusk.paragraphs[1] == "(That rules out 648. It could still be any of 312 creatures.)"
    expect dawn.paragraphs[0].ends_with("the Common Lonesome Spoondangler.")
    expect dawn.paragraphs[4].ends_with(
      "It was up a tree, and the bacon landed on its head. It wore it for a while."
    )
  })
}

test "the README's bet is what's printed" with scenarios {
  with_game(() => {
    story = dialogue("--seed 3 Ann Bo", "Bo bets it has two eyes\ncount its eyes\n")
    expect story.contains("\nBo bets that it has two eyes. That's worth 3 marshmallows.\n")
    expect story.contains("creatures.)\n\nBo wins 3 marshmallows: it has two eyes.\n")
    expect story.ends_with("\nMarshmallows won: Bo 3, Ann 0.")
  })
}
