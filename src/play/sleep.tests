// Dawn comes early only for a line that asks for sleep, or at the end of the input.
import server/scenarios
import ../testing/game { scenes, transcript, with_game }

test "sleeping, or the end of the input, brings dawn" with scenarios {
  input = each("sleep\ncount\n", "")
  with_game(() => {
    story = transcript("", input)
    expect story.contains("fall asleep") and story.contains("--- Dawn ---")
    expect not story.contains("You count")
  })
}

// Expects each of the lines to get just this reply, and to leave the night as it was.
fn expect_no_time(arguments: Str, lines: [Str], reply: Str, afterward: Str = "bacon\n") {
  story = scenes(transcript(arguments, "{lines.join("\n")}\n{afterward}"))
  for scene in story.first_items(lines.size) { expect scene.paragraphs.join(" ") == reply }
  expect story[lines.size..] == scenes(transcript(arguments, afterward))
}

const how_to_sleep = "If you mean to give up the rest of the night, just type sleep."

test "a line that only mentions sleep or dawn doesn't end the night" with scenarios {
  lines = [
    "\"Go to sleep,\" I sing",
    "sleep, no wait, throw the bacon",
    "Go to sleep, and I'll keep watch",
    "wait for dawn?",
    "Will we sleep",
    "sleep？",
    "🚫 sleep",
    "dawn",
    "wait for dawn",
  ]

  with_game(() => {
    expect_no_time("--seed 3", lines, how_to_sleep)
    expect transcript("--seed 3", "bacon\n Let's go to BED ! \ncount\n")
      == transcript("--seed 3", "bacon\n")
  })
}

test "calling to a friend, or sending one to bed, doesn't end the night" with scenarios {
  arguments = "--seed 3 Dawn Will"
  lines = ["No, Dawn!", "Dawn?", "Dawn", "Will, go to bed", "Will sleeps"]
  with_game(() => {
    expect_no_time(arguments, lines, how_to_sleep)
    expect transcript(arguments, "Dawn hides\nWe sleep.\ncount\n")
      == transcript(arguments, "hide\n")
  })
}
