import random
import ./creature
import ./storyteller { Storyteller }
import ./trials { Trial }

test "every picture has the creature's number of eyes" {
  for beast in creature.all() { expect picture(beast).count("O") == beast.eyes.count }
}

test "a picture" {
  beast = Creature { bulk: :middling, appetite: :meat, gait: :hops, fear: :dark, eyes: :three }
  expect picture(beast).lines() == [
    "      .-----------.",
    "      (   O O O   )",
    "      (    vvv    )",
    "      (           )",
    "      '____| |____'",
    "          (___)",
  ]
}

test "a clue is recalled, and then explained" {
  beast = Creature { bulk: :huge, appetite: :tin, gait: :hops, fear: :dark, eyes: :two }
  trial = Trial { action: :throw(:bacon), fire: :high }
  expect explanation(beast, Clue { hour: :ten, trial, sign: trials.react(beast, trial).sign })
    == "10 pm, by a high fire. You threw the bacon. "
      + "There is a wet snap, and then a long, slow crunching.\n"
      + "    It backed away from the smell, and sat on a rotten log with all its weight."
}

test "dawn describes the creature that was counted" (seed: u32) {
  var teller = Storyteller.new(), rng = random.new(seed)
  :eyes(count) = teller.tell(Trial { action: :count_eyes, fire: :high }, :ten, edit rng)
    else panic("a count gives a number")
  word = match count {
    2 => "two"
    3 => "three"
    else => "seven"
  }

  expect tell(teller.reveal(edit rng), teller.clues).join("\n").contains("it has {word} eyes")
}

test "the farewell depends on whether it was fed, and whether it was scared" {
  beast = Creature { bulk: :huge, appetite: :tin, gait: :hops, fear: :dark, eyes: :two }
  expect farewell(beast, [:throw(:spoon), :deed(:din)]).contains("bus driver")
  expect farewell(beast, [:throw(:spoon), :deed(:bank)]).contains("fir cone")
  expect farewell(beast, [:throw(:bacon), :deed(:bank)]).contains("backs away")
  expect farewell(beast, []).contains("in case of spoons")
}
