// Who can play, whose turn it is, and lines that begin with a friend's name.
import server/scenarios { run_command }
import ../testing/game { dialogue, transcript, with_game }
import ../testing/samples { all_actions, line_for }

test "friends take turns, and thinking doesn't use one up" with scenarios {
  with_game(() => {
    prompts =
      transcript("Ann Bo", "count\nthink\ncount\n").lines().filter(line => line.contains("what do"))
    expect prompts == [
      "--- 10 pm. The fire is high. Ann, what do you do? ---",
      "--- 11 pm. The fire is high. Bo, what do you do? ---",
      "--- 11 pm. The fire is high. Bo, what do you do? ---",
      "--- Midnight. The fire is high. Ann, what do you do? ---",
    ]
  })
}

fn expect_refusal(arguments: Str, word: Str) {
  outcome = run_command(arguments, input: "quit\n")
  expect outcome.exit_code == 2 and outcome.stdout == ""
  expect outcome.stderr.lines().size == 1 and outcome.stderr.contains(word)
}

test "a ninth friend, or a blank name, is refused" with scenarios {
  with_game(() => {
    expect_refusal("Ann Bo Cy Di Ed Flo Gus Hal Ivy", "eight")
    expect_refusal("Ann ' '", "blank")
  })
}

test "every friend gets a turn by name, or else the story doesn't start" with scenarios {
  names = List.filled_by(each(0..=10), at => "Friend{at}")
  with_game(() => {
    if names.size > 8 {
      expect_refusal(names.join(" "), "eight")
      return
    }

    story = transcript(names.join(" "), "count\n".repeat(8))
    for at, name in names {
      expect story.contains("{name}, what do you do?")
      for blank in ["''", "'   '", "'\t'", "'\u{3000}'"] {
        var spoiled = copy names
        spoiled[at] = blank
        expect_refusal(spoiled.join(" "), "blank")
      }
    }
  })
}

test "a friend's name isn't taken for a deed" with scenarios {
  with_game(() => {
    expect dialogue("--seed 3 Pat Bo", "Pat throws the bacon\nmove closer to the fire\nquit\n")
      == """
        --- 10 pm. The fire is high. Pat, what do you do? ---

        You fling a rasher of bacon out past the edge of the light. You listen for it
        to land. It never lands.

        (That rules out 648. It could still be any of 312 creatures.)

        Time passes. Something creaks, and stops, and creaks again.

        --- 11 pm. The fire is high. Bo, what do you do? ---

        The storyteller heard: You went closer.
        Type yes if that's right, or say what you do instead.

        --- 11 pm. The fire is high. Bo, what do you do? ---

        You zip up the tent. Whatever it was, it will never have to decide.
        """
  })
}

test "a question that begins with Will or Can isn't that friend's deed" with scenarios {
  input = """
    Will it get closer
    Will it hide
    Will it go away
    Will you hide
    Can it sing
    Will hides
    Will it climb
    Will, hide
    quit
    """
  with_game(() => {
    expect dialogue("--seed 3 Will Can", input) == """
      --- 10 pm. The fire is high. Will, what do you do? ---

      The storyteller heard: You shouted, "Did you hear me?"
      Type yes if that's right, or say what you do instead.

      --- 10 pm. The fire is high. Will, what do you do? ---

      The storyteller heard: You shouted, "Did you hear me?"
      Type yes if that's right, or say what you do instead.

      --- 10 pm. The fire is high. Will, what do you do? ---

      The storyteller heard: You shouted, "Did you hear me?"
      Type yes if that's right, or say what you do instead.

      --- 10 pm. The fire is high. Will, what do you do? ---

      The storyteller heard: You shouted, "Did you hear me?"
      Type yes if that's right, or say what you do instead.

      --- 10 pm. The fire is high. Will, what do you do? ---

      The storyteller heard: You shouted, "Did you hear me?"
      Type yes if that's right, or say what you do instead.

      --- 10 pm. The fire is high. Will, what do you do? ---

      You crawl into the tent, and pretend that nobody's home. Outside, one by one,
      your things are picked up and put down again.

      (That rules out 636. It could still be any of 324 creatures.)

      Time passes. Something creaks, and stops, and creaks again.

      --- 11 pm. The fire is high. Can, what do you do? ---

      "Do you climb?" you shout. "Knock once for yes, twice for no!" A knock. A
      long, long wait. Another. No.

      (That rules out 108. It could still be any of 216 creatures.)

      --- Midnight. The fire is high. Will, what do you do? ---

      You crawl into the tent, and pretend that nobody's home. It goes just as
      before. Outside, one by one, your things are picked up and put down again.

      (It could still be any of 216 creatures.)

      --- 1 am. The fire is low. Can, what do you do? ---

      You zip up the tent. Whatever it was, it will never have to decide.
      """
  })
}

// Most of these could be taken for a deed, a scrap, a topic or a command.
const awkward_names = [
  "Pat", "Hug", "Rock", "Candy", "Will", "Dawn", "Tiny", "Zoë", "Mary Pat", "O'Boo", "小明",
]

test "a line tells the same story when a friend's name comes before it" with scenarios {
  name = each(awkward_names)
  arguments = "--seed 1 Mary \"{name}\""
  with_game(() => {
    for actions in all_actions().chunks(8) {
      lines = actions.map(line_for)
      story = transcript(arguments, lines.join("\n"))
      for lead in ["{name} ", " {name.upper_ascii()}, "] {
        expect transcript(arguments, lines.map(line => lead + line).join("\n")) == story
      }
    }
  })
}

test "a name may be part of another, or be a word of a bet or a question" with scenarios {
  input = """
    Bet hides
    Zed bets it hops
    Will, you hide
    Mary, I ask if it hops
    Mary Pat hides
    Mary: pat it
    quit
    """
  with_game(() => {
    expect dialogue("--seed 3 Mary 'Mary Pat' Bet Will", input) == """
      --- 10 pm. The fire is high. Mary, what do you do? ---

      Bet on one thing that think lists, as in: I bet it hops.

      --- 10 pm. The fire is high. Mary, what do you do? ---

      The storyteller doesn't follow. Type help for some things to try.

      --- 10 pm. The fire is high. Mary, what do you do? ---

      The storyteller heard: You hid.
      Type yes if that's right, or say what you do instead.

      --- 10 pm. The fire is high. Mary, what do you do? ---

      The storyteller heard: You shouted, "Do you hop?"
      Type yes if that's right, or say what you do instead.

      --- 10 pm. The fire is high. Mary, what do you do? ---

      You crawl into the tent, and pretend that nobody's home. Outside, one by one,
      your things are picked up and put down again.

      (That rules out 636. It could still be any of 324 creatures.)

      Time passes. Something creaks, and stops, and creaks again.

      --- 11 pm. The fire is high. Mary Pat, what do you do? ---

      You take three steps out from the fire, with one hand held out. Hot breath
      falls on the back of your neck. You don't remember running back.

      (That rules out 144. It could still be any of 180 creatures.)

      --- Midnight. The fire is high. Bet, what do you do? ---

      You zip up the tent. Whatever it was, it will never have to decide.
      """
  })
}
