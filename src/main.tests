import random
import server/scenarios { becomes_true, run_command, start_command }
import ./creature { Creature }
import ./noises { Noise }
import ./trials { Action, Trial }
import ./testing/game { Scene, dialogue, scenes, transcript, with_game }
import ./testing/samples { Mix, draw_actions, line_for }

test "the night lasts eight actions, and other lines take no time" with scenarios {
  with_game(() => {
    story = transcript("", "help\nxyzzy\n" + "count\n".repeat(12))
    expect story.count("--- 10 pm.") == 3
    expect story.count("You shade your face") == 8
    expect story.count("It goes just as before") == 6  // The first by a low fire is a new test.
    expect story.contains("--- Dawn ---") and not story.contains("fall asleep")
  })
}

test "quitting reveals nothing" with scenarios {
  with_game(() => { expect not transcript("", "count\nquit\n").contains("Dawn") })
}

test "a seed repeats its story" with scenarios {
  with_game(() => {
    input = "throw bacon\ncount\n"
    expect transcript("--seed 7", input) == transcript("--seed 7", input)
    expect transcript("--seed 7", input) != transcript("--seed 8", input)
    expect run_command("--seed -1").exit_code == 2
  })
}

test "each line is answered before the next is typed" with scenarios {
  with_game(() => {
    game = start_command("")
    expect becomes_true(1s, () => game.stdout().contains("--- 10 pm."))
    game.type_text("throw a sock\n")
    expect becomes_true(1s, () => game.stdout().contains("--- 11 pm."))
    game.close_input()
    expect game.wait_for_exit(1s) == 0
  })
}

test "a first marshmallow doesn't get a calm answer" with scenarios {
  with_game(() => {
    expect dialogue("--seed 1", "throw a marshmallow\nquit\n") == """
      --- 10 pm. The fire is high. What do you do? ---

      You lob a warm marshmallow toward the eyes. Something gasps and smacks and
      gurgles, like a throat being held shut.

      (That rules out 480. It could still be any of 480 creatures.)

      Time passes. There is a slow scratching, like a fingernail on a door.

      --- 11 pm. The fire is high. What do you do? ---

      You zip up the tent. Whatever it was, it will never have to decide.
      """
  })
}

test "the fire can be tended, and banked down" with scenarios {
  with_game(() => {
    expect dialogue("--seed 2", "tend the fire\nbank it down\nquit\n") == """
      --- 10 pm. The fire is high. What do you do? ---

      You heap on wood, and the flames leap up. Fire is meant to keep things away.
      The eyes come closer.

      (That rules out 528. It could still be any of 432 creatures.)

      Time passes. Something creaks, and stops, and creaks again.

      --- 11 pm. The fire is high. What do you do? ---

      You rake ash over the coals, and the dark takes a step closer. A thin keening
      starts up, right at the top of your hearing.

      (That rules out 304. It could still be any of 128 creatures.)

      --- Midnight. The fire is low. What do you do? ---

      You zip up the tent. Whatever it was, it will never have to decide.
      """
  })
}

test "the tally counts the creatures that fit the page, and those that have just stopped fitting" (
  seed: u32,
  mix: Mix,
  draw: u64,
) with scenarios {
  actions = draw_actions(mix, random.new(draw))
  with_game(() => {
    story = scenes(transcript("--seed {seed}", actions.map(line_for).join("\n")))
    var possible = creature.all()
    for at, action in actions {
      had = possible.size
      possible = story[at].narrow(possible, action)
      left = possible.size
      expect possible.any(beast => beast.is_harmless())
      expect story[at].paragraphs[1] == match (had - left, left) {
        (_, 1) => "(There is only one thing that it can be.)"
        (0, _) => "(It could still be any of {left} creatures.)"
        (gone, _) => "(That rules out {gone}. It could still be any of {left} creatures.)"
      }
    }
  })
}

// Expects the line to offer each of the options that's in some creature's description, just once
// and in the order given.
fn expect_options(line: Str, lead: Str, options: [Str], descriptions: [Text]) {
  open = options.filter(option => descriptions.any(text => text.contains("{lead} {option}")))
  expect line.split_text(" or ").list() == open
}

fn expect_possibilities(paragraph: Str, possible: [Creature]) {
  [sizes, eyes, gaits, foods, fears] = paragraph.trim_suffix(".").split_text(". ").list()
    else panic("there are five lines of possibilities")
  descriptions = possible.map(beast => beast.description())
  expect_options(
    sizes.trim_prefix("For all that you know so far: It's the size of "),
    "size of",
    ["a teapot", "a sheepdog", "a pony", "a haystack"],
    descriptions,
  )
  expect_options(
    eyes.trim_prefix("It has ").trim_suffix(" eyes"),
    "it has",
    ["two", "three", "seven"],
    descriptions,
  )
  expect_options(
    gaits.trim_prefix("It "),
    "It",
    ["prowls", "hops", "slithers", "climbs"],
    descriptions,
  )
  expect_options(
    foods.trim_prefix("It eats "),
    "nothing but",
    ["meat", "sweets", "socks", "spoons", "embers"],
    descriptions,
  )
  expect_options(
    fears.trim_prefix("It fears "),
    "afraid of",
    ["fire", "loud noises", "the dark", "being alone"],
    descriptions,
  )
}

test "thinking offers just the sizes, eye counts, gaits, foods and fears that fit the page, in order" (
  seed: u32,
  mix: Mix,
  draw: u64,
) with scenarios {
  var actions = draw_actions(mix, random.new(draw))
  actions.truncate(7)  // There's no thinking after the last hour.
  with_game(() => {
    input = actions.map(action => "{line_for(action)}\nthink\n").join("")
    story = scenes(transcript("--seed {seed}", input))
    var possible = creature.all()
    for at, action in actions {
      possible = story[2 * at].narrow(possible, action)
      thoughts = story[2 * at + 1].paragraphs
      expect_possibilities(thoughts[thoughts.size - 1], possible)
    }
  })
}

test "the README's example is what's printed" with scenarios {
  with_game(() => {
    [dusk, _, dawn] = scenes(transcript("--seed 3", "throw it some bacon\nsleep\n"))
      else panic("there are two prompts before dawn")
    expect dusk.paragraphs[0]
      == "You fling a rasher of bacon out past the edge of the light. "
        + "You listen for it to land. It never lands."
    expect dusk.paragraphs[1] == "(That rules out 648. It could still be any of 312 creatures.)"
    expect dawn.paragraphs[0].ends_with("the Common Lonesome Spoondangler.")
    expect dawn.paragraphs[4].ends_with(
      "It was up a tree, and the bacon landed on its head. It wore it for a while."
    )
  })
}

// The action, and then any noise that the scene tells of.
fn Scene.events(self, action: Action) -> List<Action> {
  overheard = @paragraphs[2..].map(paragraph => {
    [noise] = Noise.all.filter(noise => paragraph.contains(noise.text))
      else panic("only a noise may follow the tally")
    Action.overhear(noise)
  })

  [action] + overheard
}

test "the creature at dawn did all that was printed, and all of it is explained" (
  seed: u32,
  mix: Mix,
  draw: u64,
) with scenarios {
  actions = draw_actions(mix, random.new(draw))
  with_game(() => {
    story = scenes(transcript("--seed {seed}", actions.map(line_for).join("\n")))
    expect story.size == 9 and story[8].heading == "--- Dawn ---"
    [meeting, picture, description, _, ..] = story[8].paragraphs else panic("dawn is too short")
    [beast] = creature.all().filter(beast => beast.description() == description)
      else panic("dawn should describe one creature")
    expect meeting.ends_with("the {beast.species()}.")
    expect picture.count("O") == beast.eyes.count

    var explanations = List<Text>(), tried = List<Trial>()
    for at, action in actions {
      scene = story[at]
      for nth, event in scene.events(action) {
        trial = Trial { action: event, fire: scene.fire() }
        reaction = trials.react(beast, trial)
        sign = reaction.sign.text()
        told = scene.paragraphs[2 * nth]  // The tally comes between the two.
        expect told.starts_with(event.narration()) and told.contains(sign)
        expect told.contains("It goes just as before.") == tried.has(trial)
        tried.push(trial)
        explanations.push("{scene.dateline()} {event.recap()} {sign} {reaction.reason}")
      }
    }

    expect explanations.size == 11
    expect story[8].paragraphs[4..story[8].paragraphs.size - 1] == explanations
  })
}

test "a noise is recalled under the fire that its hour's prompt showed" with scenarios {
  with_game(() => {
    [dusk, thinking, _, dawn] = scenes(transcript("", "bank the fire\nthink\n"))
      else panic("there are three prompts before dawn")
    expect dusk.fire() == :high and thinking.fire() == :low
    expect thinking.paragraphs[1].starts_with("10 pm, by a high fire. Time passed.")
    expect dawn.paragraphs[5].starts_with("10 pm, by a high fire. Time passed.")
  })
}

test "thinking keeps its choices in order as clues come in" with scenarios {
  input = """
    stone
    marshmallow
    think
    quit
    """
  with_game(() => {
    expect dialogue("--seed 5", input) == """
      --- 10 pm. The fire is high. What do you do? ---

      You throw a stone, just wide of the eyes. The eyes rise. They go on rising,
      until they are higher than the tent.

      (That rules out 540. It could still be any of 420 creatures.)

      Time passes. There is a slow scratching, like a fingernail on a door.

      --- 11 pm. The fire is high. What do you do? ---

      You lob a warm marshmallow toward the eyes. A low, rolling sound comes back to
      you. It is very like a purr.

      (That rules out 240. It could still be any of 180 creatures.)

      --- Midnight. The fire is high. What do you do? ---

      10 pm, by a high fire. You threw a stone. The eyes rise. They go on rising,
      until they are higher than the tent.

      10 pm, by a high fire. Time passed. There is a slow scratching, like a
      fingernail on a door.

      11 pm, by a high fire. You threw a marshmallow. A low, rolling sound comes
      back to you. It is very like a purr.

      For all that you know so far:
        It's the size of a teapot or a sheepdog or a pony or a haystack.
        It has two or three or seven eyes.
        It prowls or hops or slithers or climbs.
        It eats meat or sweets or socks or spoons or embers.
        It fears fire or loud noises or the dark or being alone.

      --- Midnight. The fire is high. What do you do? ---

      You zip up the tent. Whatever it was, it will never have to decide.
      """
  })
}
