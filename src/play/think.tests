// What think says is still possible. These tests go by the printed page alone.
import random
import server/scenarios
import ../creature { Creature }
import ../testing/game { dialogue, scenes, transcript, with_game }
import ../testing/samples { Mix, draw_actions, line_for }

test "thinking keeps its choices in order as clues come in" with scenarios {
  input = """
    stone
    marshmallow
    think
    quit
    """
  with_game(() => {
    expect dialogue("--seed 5", input) == """
      --- 10 pm. The fire is high. What do you do? ---

      You throw a stone, just wide of the eyes. The eyes rise. They go on rising,
      until they are higher than the tent.

      (That rules out 540. It could still be any of 420 creatures.)

      Time passes. There is a slow scratching, like a fingernail on a door.

      --- 11 pm. The fire is high. What do you do? ---

      You lob a warm marshmallow toward the eyes. A low, rolling sound comes back to
      you. It is very like a purr.

      (That rules out 240. It could still be any of 180 creatures.)

      --- Midnight. The fire is high. What do you do? ---

      10 pm, by a high fire. You threw a stone. The eyes rise. They go on rising,
      until they are higher than the tent.

      10 pm, by a high fire. Time passed. There is a slow scratching, like a
      fingernail on a door.

      11 pm, by a high fire. You threw a marshmallow. A low, rolling sound comes
      back to you. It is very like a purr.

      For all that you know so far:
        It's the size of a teapot or a sheepdog or a pony or a haystack.
        It has two or three or seven eyes.
        It prowls or hops or slithers or climbs.
        It eats meat or sweets or socks or spoons or embers.
        It fears fire or loud noises or the dark or being alone.

      --- Midnight. The fire is high. What do you do? ---

      You zip up the tent. Whatever it was, it will never have to decide.
      """
  })
}

// Expects the line to offer each of the options that's in some creature's description, just once
// and in the order given.
fn expect_options(line: Str, lead: Str, options: [Str], descriptions: [Text]) {
  open = options.filter(option => descriptions.any(text => text.contains("{lead} {option}")))
  expect line.split_text(" or ").list() == open
}

fn expect_possibilities(paragraph: Str, possible: [Creature]) {
  [sizes, eyes, gaits, foods, fears] = paragraph.trim_suffix(".").split_text(". ").list()
    else panic("there are five lines of possibilities")
  descriptions = possible.map(beast => beast.description())
  expect_options(
    sizes.trim_prefix("For all that you know so far: It's the size of "),
    "size of",
    ["a teapot", "a sheepdog", "a pony", "a haystack"],
    descriptions,
  )
  expect_options(
    eyes.trim_prefix("It has ").trim_suffix(" eyes"),
    "it has",
    ["two", "three", "seven"],
    descriptions,
  )
  expect_options(
    gaits.trim_prefix("It "),
    "It",
    ["prowls", "hops", "slithers", "climbs"],
    descriptions,
  )
  expect_options(
    foods.trim_prefix("It eats "),
    "nothing but",
    ["meat", "sweets", "socks", "spoons", "embers"],
    descriptions,
  )
  expect_options(
    fears.trim_prefix("It fears "),
    "afraid of",
    ["fire", "loud noises", "the dark", "being alone"],
    descriptions,
  )
}

test "thinking offers just the sizes, eye counts, gaits, foods and fears that fit the page, in order" (
  seed: u32,
  mix: Mix,
  draw: u64,
) with scenarios {
  var actions = draw_actions(mix, random.new(draw))
  actions.truncate(7)  // There's no thinking after the last hour.
  with_game(() => {
    input = actions.map(action => "{line_for(action)}\nthink\n").join("")
    story = scenes(transcript("--seed {seed}", input))
    var possible = creature.all()
    for at, action in actions {
      possible = story[2 * at].narrow(possible, action)
      thoughts = story[2 * at + 1].paragraphs
      expect_possibilities(thoughts[thoughts.size - 1], possible)
    }
  })
}
