// After two noes, the next question gets a yes if a harmless creature that fits would give one.
import random
import server/scenarios
import ../creature
import ../storyteller { sign_of }
import ../trials { Trial }
import ../testing/game { dialogue, scenes, transcript, with_game }
import ../testing/samples { draw_actions, line_for }

test "two noes bring a yes, though it's against the hour's mood" with scenarios {
  input = """
    Do you eat socks?
    Do you hop?
    Are you afraid of the dark?
    think
    quit
    """
  with_game(() => {
    expect dialogue("--seed 3", input) == """
      --- 10 pm. The fire is high. What do you do? ---

      "Do you eat socks?" you shout. "Knock once for yes, twice for no!" A knock. A
      long, long wait. Another. No.

      (That rules out 192. It could still be any of 768 creatures.)

      Time passes. There is a slow scratching, like a fingernail on a door.

      --- 11 pm. The fire is high. What do you do? ---

      "Do you hop?" you shout. "Knock once for yes, twice for no!" A knock. A long,
      long wait. Another. No.

      (That rules out 192. It could still be any of 576 creatures.)

      --- Midnight. The fire is high. What do you do? ---

      "Are you afraid of the dark?" you shout. "Knock once for yes, twice for no!"
      One quick, eager knock. Yes.

      (That rules out 432. It could still be any of 144 creatures.)

      --- 1 am. The fire is low. What do you do? ---

      10 pm, by a high fire. You shouted, "Do you eat socks?" A knock. A long, long
      wait. Another. No.

      10 pm, by a high fire. Time passed. There is a slow scratching, like a
      fingernail on a door.

      11 pm, by a high fire. You shouted, "Do you hop?" A knock. A long, long wait.
      Another. No.

      Midnight, by a high fire. You shouted, "Are you afraid of the dark?" One
      quick, eager knock. Yes.

      For all that you know so far:
        It's the size of a teapot or a sheepdog or a pony or a haystack.
        It has two or three or seven eyes.
        It prowls or slithers or climbs.
        It eats meat or sweets or spoons or embers.
        It fears the dark.

      --- 1 am. The fire is low. What do you do? ---

      You zip up the tent. Whatever it was, it will never have to decide.
      """
  })
}

// The last word of each knocked answer.
fn answers(seed: Int, lines: [Str]) -> Text {
  transcript("--seed {seed}", lines.join("\n") + "\nquit\n")
    .words()
    .filter(word => word is "Yes." | "No.")
    .join(" ")
}

test "a yes that only harmful creatures would give stays owed" with scenarios {
  guesses = [
    "Are you small?", "Do you hop?", "Do you eat meat?", "Do you eat socks?", "Do you fear fire?",
  ]

  // It isn't small, so a yes to meat would leave nothing harmless. The yes waits for the socks.
  with_game(() => { expect answers(3, guesses) == "No. No. No. Yes. No." })
}

test "meat gets the yes that's owed while it could still be tiny" (seed: u32) with scenarios {
  with_game(() => {
    story = scenes(transcript("--seed {seed}", "Do you hop?\nDo you hop?\nDo you eat meat?\n"))
    expect story[2].paragraphs[0].ends_with("Yes.")
    description = story[4].paragraphs[2]
    expect description.contains("size of a teapot") and description.contains("nothing but meat")
  })
}

test "other actions don't break a run of noes, and the yes ends it" with scenarios {
  input = """
    Do you climb?
    sing
    Do you eat spoons?
    Who's there?
    Do you eat sweets?
    Do you prowl?
    quit
    """
  with_game(() => {
    expect dialogue("--seed 5", input) == """
      --- 10 pm. The fire is high. What do you do? ---

      "Do you climb?" you shout. "Knock once for yes, twice for no!" A knock. A
      long, long wait. Another. No.

      (That rules out 240. It could still be any of 720 creatures.)

      Time passes. There is a slow scratching, like a fingernail on a door.

      --- 11 pm. The fire is high. What do you do? ---

      You start a song. It comes out higher than you meant it to. A howl rises over
      the second verse, and goes on long after you've stopped.

      (That rules out 360. It could still be any of 360 creatures.)

      --- Midnight. The fire is high. What do you do? ---

      "Do you eat spoons?" you shout. "Knock once for yes, twice for no!" A knock. A
      long, long wait. Another. No.

      (That rules out 72. It could still be any of 288 creatures.)

      --- 1 am. The fire is low. What do you do? ---

      "Who's there?" you shout. "Who's there?" says the dark, in very nearly your
      voice.

      (That rules out 192. It could still be any of 96 creatures.)

      Time passes. You hear digging. It goes on for about as long as a grave would
      take.

      --- 2 am. The fire is low. What do you do? ---

      "Do you eat sweets?" you shout. "Knock once for yes, twice for no!" One quick,
      eager knock. Yes.

      (That rules out 64. It could still be any of 32 creatures.)

      --- 3 am. The fire is low. What do you do? ---

      "Do you prowl?" you shout. "Knock once for yes, twice for no!" A knock. A
      long, long wait. Another. No. Still, it has had all night to get you, and here
      you are.

      (That rules out 16. It could still be any of 16 creatures.)

      --- 4 am. The fire is low. What do you do? ---

      You zip up the tent. Whatever it was, it will never have to decide.
      """
  })
}

test "a yes that no creature would give is still owed" with scenarios {
  input = """
    Do you eat socks?
    Do you hop?
    Do you eat socks?
    count its eyes
    Are you afraid of fire?
    quit
    """
  with_game(() => {
    expect dialogue("--seed 8", input) == """
      --- 10 pm. The fire is high. What do you do? ---

      "Do you eat socks?" you shout. "Knock once for yes, twice for no!" A knock. A
      long, long wait. Another. No.

      (That rules out 192. It could still be any of 768 creatures.)

      Time passes. There is a slow scratching, like a fingernail on a door.

      --- 11 pm. The fire is high. What do you do? ---

      "Do you hop?" you shout. "Knock once for yes, twice for no!" A knock. A long,
      long wait. Another. No.

      (That rules out 192. It could still be any of 576 creatures.)

      --- Midnight. The fire is high. What do you do? ---

      "Do you eat socks?" you shout. "Knock once for yes, twice for no!" It goes
      just as before. A knock. A long, long wait. Another. No.

      (It could still be any of 576 creatures.)

      --- 1 am. The fire is low. What do you do? ---

      You shade your face from the fire, and count. You count 3 eyes. You count
      again, to be sure: 3.

      (That rules out 384. It could still be any of 192 creatures.)

      Time passes. A scream splits the wood from end to end, and is cut off short.

      --- 2 am. The fire is low. What do you do? ---

      "Are you afraid of fire?" you shout. "Knock once for yes, twice for no!" One
      quick, eager knock. Yes.

      (That rules out 144. It could still be any of 48 creatures.)

      --- 3 am. The fire is low. What do you do? ---

      You zip up the tent. Whatever it was, it will never have to decide.
      """
  })
}

test "an ordinary yes starts the count of noes afresh" with scenarios {
  input = """
    Do you hop?
    Are you big?
    Do you eat socks?
    Do you eat spoons?
    Do you eat sweets?
    quit
    """
  with_game(() => {
    expect dialogue("--seed 2", input) == """
      --- 10 pm. The fire is high. What do you do? ---

      "Do you hop?" you shout. "Knock once for yes, twice for no!" A knock. A long,
      long wait. Another. No.

      (That rules out 240. It could still be any of 720 creatures.)

      Time passes. There is a slow scratching, like a fingernail on a door.

      --- 11 pm. The fire is high. What do you do? ---

      "Are you bigger than I am?" you shout. "Knock once for yes, twice for no!" One
      knock, slow and heavy. Yes.

      (That rules out 360. It could still be any of 360 creatures.)

      --- Midnight. The fire is high. What do you do? ---

      "Do you eat socks?" you shout. "Knock once for yes, twice for no!" A knock. A
      long, long wait. Another. No.

      (That rules out 72. It could still be any of 288 creatures.)

      --- 1 am. The fire is low. What do you do? ---

      "Do you eat spoons?" you shout. "Knock once for yes, twice for no!" A knock. A
      long, long wait. Another. No.

      (That rules out 72. It could still be any of 216 creatures.)

      Time passes. A scream splits the wood from end to end, and is cut off short.

      --- 2 am. The fire is low. What do you do? ---

      "Do you eat sweets?" you shout. "Knock once for yes, twice for no!" One quick,
      eager knock. Yes.

      (That rules out 144. It could still be any of 72 creatures.)

      --- 3 am. The fire is low. What do you do? ---

      You zip up the tent. Whatever it was, it will never have to decide.
      """
  })
}

test "noes count whoever asks, and the yes settles bets as usual" with scenarios {
  input = """
    Bo bets it hops
    I bet it prowls
    Do you eat socks?
    Do you eat spoons?
    Do you hop?
    think
    quit
    """
  with_game(() => {
    expect dialogue("--seed 4 Ann Bo", input) == """
      --- 10 pm. The fire is high. Ann, what do you do? ---

      Bo bets that it hops. That's worth 4 marshmallows.

      --- 10 pm. The fire is high. Ann, what do you do? ---

      Ann bets that it prowls. That's worth 4 marshmallows.

      --- 10 pm. The fire is high. Ann, what do you do? ---

      "Do you eat socks?" you shout. "Knock once for yes, twice for no!" A knock. A
      long, long wait. Another. No.

      (That rules out 192. It could still be any of 768 creatures.)

      Time passes. There is a slow scratching, like a fingernail on a door.

      --- 11 pm. The fire is high. Bo, what do you do? ---

      "Do you eat spoons?" you shout. "Knock once for yes, twice for no!" A knock. A
      long, long wait. Another. No.

      (That rules out 192. It could still be any of 576 creatures.)

      --- Midnight. The fire is high. Ann, what do you do? ---

      "Do you hop?" you shout. "Knock once for yes, twice for no!" One quick, eager
      knock. Yes.

      (That rules out 432. It could still be any of 144 creatures.)

      Bo wins 4 marshmallows: it hops.
      Ann loses the bet that it prowls.

      --- 1 am. The fire is low. Bo, what do you do? ---

      10 pm, by a high fire. You shouted, "Do you eat socks?" A knock. A long, long
      wait. Another. No.

      10 pm, by a high fire. Time passed. There is a slow scratching, like a
      fingernail on a door.

      11 pm, by a high fire. You shouted, "Do you eat spoons?" A knock. A long, long
      wait. Another. No.

      Midnight, by a high fire. You shouted, "Do you hop?" One quick, eager knock.
      Yes.

      For all that you know so far:
        It's the size of a teapot or a sheepdog or a pony or a haystack.
        It has two or three or seven eyes.
        It hops.
        It eats meat or sweets or embers.
        It fears fire or loud noises or the dark or being alone.

      The bets:
        Bo bet that it hops, for 4: won.
        Ann bet that it prowls, for 4: lost.

      --- 1 am. The fire is low. Bo, what do you do? ---

      You zip up the tent. Whatever it was, it will never have to decide.
      """
  })
}

test "a question that's only offered isn't a no" with scenarios {
  input = """
    Do you eat socks?
    so, um, do you climb much?
    no
    What do you want?
    Do you hop?
    quit
    """
  with_game(() => {
    expect dialogue("--seed 6", input) == """
      --- 10 pm. The fire is high. What do you do? ---

      "Do you eat socks?" you shout. "Knock once for yes, twice for no!" A knock. A
      long, long wait. Another. No.

      (That rules out 192. It could still be any of 768 creatures.)

      Time passes. There is a slow scratching, like a fingernail on a door.

      --- 11 pm. The fire is high. What do you do? ---

      The storyteller heard: You shouted, "Do you climb?"
      Type yes if that's right, or say what you do instead.

      --- 11 pm. The fire is high. What do you do? ---

      Very wise. But what do you do instead?

      --- 11 pm. The fire is high. What do you do? ---

      "What do you want?" you shout. The eyes slide away from you, and fix on the
      fire.

      (That rules out 576. It could still be any of 192 creatures.)

      --- Midnight. The fire is high. What do you do? ---

      "Do you hop?" you shout. "Knock once for yes, twice for no!" A knock. A long,
      long wait. Another. No.

      (That rules out 48. It could still be any of 144 creatures.)

      --- 1 am. The fire is low. What do you do? ---

      You zip up the tent. Whatever it was, it will never have to decide.
      """
  })
}

test "a no to a repeated question counts" with scenarios {
  input = """
    Do you prowl?
    Do you prowl?
    Do you eat sweets?
    quit
    """
  with_game(() => {
    expect dialogue("--seed 7", input) == """
      --- 10 pm. The fire is high. What do you do? ---

      "Do you prowl?" you shout. "Knock once for yes, twice for no!" A knock. A
      long, long wait. Another. No.

      (That rules out 240. It could still be any of 720 creatures.)

      Time passes. Something creaks, and stops, and creaks again.

      --- 11 pm. The fire is high. What do you do? ---

      "Do you prowl?" you shout. "Knock once for yes, twice for no!" It goes just as
      before. A knock. A long, long wait. Another. No.

      (It could still be any of 720 creatures.)

      --- Midnight. The fire is high. What do you do? ---

      "Do you eat sweets?" you shout. "Knock once for yes, twice for no!" One quick,
      eager knock. Yes.

      (That rules out 576. It could still be any of 144 creatures.)

      --- 1 am. The fire is low. What do you do? ---

      You zip up the tent. Whatever it was, it will never have to decide.
      """
  })
}

// The seed tells this same story without the rule.
test "a yes that would have come anyway changes nothing" with scenarios {
  guesses = [
    "Do you hop?", "Are you big?", "Do you eat socks?", "Do you eat spoons?", "Do you eat meat?",
    "Do you eat sweets?",
  ]
  with_game(() => {
    expect answers(2, guesses) == "No. Yes. No. No. No. Yes."
    expect transcript("--seed 2", guesses.join("\n")).contains("Greater Flinching Sugarslinker")
  })
}

test "a third no is printed only if no harmless creature would say yes, and every answer is true"
    with scenarios {
  set_time_limit(120s)
  with_game(() => {
    var given = 0, impossible = 0, harmful = 0
    for seed in 0..100 {
      actions = draw_actions(:mostly_guesses, random.stream(u64(seed), 1))
      story = scenes(transcript("--seed {seed} Ann Bo Cy", actions.map(line_for).join("\n")))
      var possible = creature.all(), noes = 0
      for at, action in actions {
        scene = story[at]
        if action is :ask(:whether(_)) {
          is_yes = scene.paragraphs[0].contains("Yes.")
          if noes >= 2 {
            trial = Trial { action, fire: scene.fire() }
            willing = possible.filter(beast => sign_of(beast, trial).text().ends_with("Yes."))
            expect is_yes == willing.any(beast => beast.is_harmless())
            if is_yes {
              given += 1
            } else if willing.is_empty() {
              impossible += 1
            } else {
              harmful += 1
            }
          }

          noes = if is_yes { 0 } else { noes + 1 }
        }

        possible = scene.narrow(possible, action)
      }

      description = story[8].paragraphs[2]
      expect possible.any(beast => beast.is_harmless() and beast.description() == description)
    }

    // These nights reach each thing that can come of an owed yes.
    expect given > 0 and impossible > 0 and harmful > 0
  })
}
