import random
import ./creature
import ./storyteller { Storyteller }
import ./trials { Action, Trial }
import ./testing/samples { all_trials }

test "every picture has the creature's number of eyes" {
  for beast in creature.all() { expect picture(beast).count("O") == beast.eyes.count }
}

test "a picture" {
  beast = Creature { bulk: :middling, appetite: :meat, gait: :hops, fear: :dark, eyes: :three }
  expect picture(beast).lines() == [
    "      .-----------.",
    "      (   O O O   )",
    "      (    vvv    )",
    "      (           )",
    "      '____| |____'",
    "          (___)",
  ]
}

test "a clue is recalled, and then explained" {
  beast = Creature { bulk: :huge, appetite: :tin, gait: :hops, fear: :dark, eyes: :two }
  trial = Trial { action: :throw(:bacon), fire: :high }
  expect explanation(beast, Clue { hour: :ten, trial, sign: trials.react(beast, trial).sign })
    == "10 pm, by a high fire. You threw the bacon. "
      + "There is a wet snap, and then a long, slow crunching.\n"
      + "    It backed away from the smell, and sat on a rotten log with all its weight."
}

test "dawn describes the creature that was counted" (seed: u32) {
  var teller = Storyteller.new(), rng = random.new(seed)
  :eyes(count) = teller.tell(Trial { action: :count_eyes, fire: :high }, :ten, edit rng)
    else panic("a count gives a number")
  word = match count {
    2 => "two"
    3 => "three"
    else => "seven"
  }

  expect tell(teller.reveal(edit rng), teller.clues).join("\n").contains("it has {word} eyes")
}

test "the farewell depends on whether it was fed, and whether it was scared" {
  beast = Creature { bulk: :huge, appetite: :tin, gait: :hops, fear: :dark, eyes: :two }
  expect farewell_after(beast, [:throw(:spoon), :deed(:din)]).contains("bus driver")
  expect farewell_after(beast, [:throw(:spoon), :deed(:bank)]).contains("fir cone")
  expect farewell_after(beast, [:throw(:bacon), :deed(:bank)]).contains("backs away")
  expect farewell_after(beast, []).contains("in case of spoons")
}

test "a creature isn't said to be frightened by a spoon that it ate, but is if it sobbed" {
  beast = Creature { bulk: :huge, appetite: :tin, gait: :hops, fear: :noise, eyes: :two }
  expect farewell_after(beast, [:throw(:spoon)]).contains("bus driver")
  expect farewell_after(beast, [:ask(:open(:harm))]).contains("backs away")
}

fn farewell_after(beast: Creature, actions: [Action]) -> Text {
  farewell(beast, clues_from(beast, actions.map(action => Trial { action, fire: :high })))
}

// The words by which an explanation says that the creature ate what was thrown.
const meals: List<Text> = [
  "chew quietly",
  "hardly a crumb to it",
  "glued its own jaws",
  "like spaghetti",
  "saves the bowl for last",
  "bolts them",
  "done just right",
]

// The words by which an explanation says that the campers set off the creature's fear.
const frights: List<Text> = [
  "it counts that as one",
  "before it loses its nerve",
  "you threw some at it",
  "something had just flown at it",
  "the stone hit a hollow trunk",
  "no kind way to say this",
  "it panicked",
  "the last place it saw you",
  "that was a scream",
  "what little light you'd left",
  "It was sobbing",
  "its teeth were chattering",
  "hold on to a bush",
  "you had to go and bring it up",
]

// The words of the explanations that name its fear, though the campers did nothing to set it off.
const passing_mentions: List<Text> = [
  "might work as a lamp",
  "the sock for company",
  "given it a night-light",
  "hoped that this was a game",
  "to be in a choir",
  "the best second of its night",
  "shuffled up gratefully",
  "meet you properly",
  "practicing all week",
  "wished that you'd see to it",
  "a great deal of that behind you",
  "standing in front of it",
  "some safety rules",
  "proud to know the answer",
]

// A new explanation has to be put on one list or the other, and so can't slip past the tests below.
test "each explanation that names a fear is known to be a fright, or known not to be" {
  trial = each(all_trials().filter(trial => trial.action is not :overhear(_)))
  for beast in creature.all() {
    reason = trials.react(beast, trial).reason
    if says_any([reason], ["fears", "hates", "think of {beast.fear.cause}"]) {
      expect says_any([reason], frights) != says_any([reason], passing_mentions)
    }
  }
}

// Whether a farewell says that the creature was fed, and whether it says that it was frightened.
fn read_farewell(words: Str) -> (Bool, Bool) {
  if words.contains("just what it likes best") { return (true, false) }
  if words.contains("the fright of its life, and also dinner") { return (true, true) }
  if words.contains("none of them will sleep") { return (false, true) }
  expect words.contains("goes home to bed")
  (false, false)
}

fn says_any(explanations: [Text], phrases: [Text]) -> Bool {
  explanations.any(text => phrases.any(phrase => text.contains(phrase)))
}

fn clues_from(beast: Creature, tried: [Trial]) -> List<Clue> {
  tried.map(trial => Clue { hour: :ten, trial, sign: storyteller.sign_of(beast, trial) })
}

fn expect_farewell_to_agree(beast: Creature, tried: [Trial]) {
  ending = tell(beast, clues_from(beast, tried))
  above = ending[4..ending.size - 1]
  expect read_farewell(ending[ending.size - 1])
    == (says_any(above, meals), says_any(above, frights))
}

test "every creature's farewell agrees with the explanation above it, whatever was tried" {
  trial = each(all_trials())
  for beast in creature.all() { expect_farewell_to_agree(beast, [trial]) }
}

test "the farewell agrees with a whole night of explanations" (
  beast: Creature,
  tried: List<Trial>,
) {
  expect_farewell_to_agree(beast, tried)
}
