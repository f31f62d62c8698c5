import server/scenarios
import ./main { dialogue, scenes, transcript, with_game }
import ./trials { all_trials }

const bacon = Trial { action: :throw(:bacon), fire: :high }

test "it gives the hour's mood, when it can" (seed: u32) {
  hour = each(Hour.all)
  var teller = Storyteller.new(), rng = random.new(seed)
  expect teller.tell(bacon, hour, edit rng).dread() == hour.mood
}

test "the mood is eerie until midnight, dire until 3 am, and then calm" {
  expect Hour.all.map(hour => (hour.label, hour.mood)) == [
    ("10 pm", :eerie),
    ("11 pm", :eerie),
    ("Midnight", :dire),
    ("1 am", :dire),
    ("2 am", :dire),
    ("3 am", :calm),
    ("4 am", :calm),
    ("5 am", :calm),
  ]
}

test "it gives up the mood to keep enough creatures in reserve" {
  expect misfit(:midnight, :calm, 50) < misfit(:midnight, :dire, 49)
  expect misfit(:midnight, :calm, 49) < misfit(:midnight, :dire, 48)
  expect misfit(:midnight, :dire, 50) < misfit(:midnight, :eerie, 500)
  expect misfit(:midnight, :eerie, 50) < misfit(:midnight, :calm, 500)
}

test "before midnight, dire beats calm only if it keeps the reserve" {
  hour = each(Hour.ten, :eleven)
  enough = hour.reserve
  expect misfit(hour, :eerie, enough) < misfit(hour, :dire, 500)
  expect misfit(hour, :dire, enough) < misfit(hour, :calm, 500)
  expect misfit(hour, :calm, enough) < misfit(hour, :dire, enough - 1)
  expect misfit(hour, :calm, enough - 1) == misfit(hour, :dire, enough - 1)
}

test "a repeated test has the same result, though the mood has changed" (seed: u32) {
  var teller = Storyteller.new(), rng = random.new(seed)
  first = teller.tell(bacon, :midnight, edit rng)
  expect teller.tell(bacon, :five, edit rng) == first
}

data Step { which: u8, hour: Hour }

test "the suspects are the creatures that would have told the same story" (
  seed: u32,
  steps: List<Step>,
) {
  choices = all_trials()
  var teller = Storyteller.new(), rng = random.new(seed), story = List<(Trial, Text)>()
  for step in steps {
    trial = choices[Int(step.which) % choices.size]
    sign = teller.tell(trial, step.hour, edit rng)
    story.push((trial, sign.text()))
  }

  fitting = creature.all().filter(beast => {
    story.all(((trial, told)) => trials.react(beast, trial).sign.text() == told)
  })

  expect teller.suspects == fitting
  expect fitting.has(teller.reveal(edit rng))
}

test "the clue against a trait is the one that ruled out the last creature that has it" (
  seed: u32,
  steps: [Step; 8],
) {
  choices = all_trials()
  var teller = Storyteller.new(), rng = random.new(seed), expected = Map<Trait, Clue>()
  for step in steps {
    trial = choices[Int(step.which) % choices.size]
    clue = Clue { hour: step.hour, trial, sign: teller.tell(trial, step.hour, edit rng) }
    for trait in traits.all {
      is_possible = teller.suspects.any(beast => trait.is_true_of(beast))
      if not is_possible and not expected.has(trait) { expected[trait] = clue }
      expect teller.clue_against(trait) == expected.get(trait)
    }
  }
}

test "two noes bring a yes, though it's against the hour's mood" with scenarios {
  input = """
    Do you eat socks?
    Do you hop?
    Are you afraid of the dark?
    think
    quit
    """
  with_game(() => {
    expect dialogue("--seed 3", input) == """
      --- 10 pm. The fire is high. What do you do? ---

      "Do you eat socks?" you shout. "Knock once for yes, twice for no!" A knock. A
      long, long wait. Another. No.

      (That rules out 192. It could still be any of 768 creatures.)

      Time passes. There is a slow scratching, like a fingernail on a door.

      --- 11 pm. The fire is high. What do you do? ---

      "Do you hop?" you shout. "Knock once for yes, twice for no!" A knock. A long,
      long wait. Another. No.

      (That rules out 192. It could still be any of 576 creatures.)

      --- Midnight. The fire is high. What do you do? ---

      "Are you afraid of the dark?" you shout. "Knock once for yes, twice for no!"
      One quick, eager knock. Yes.

      (That rules out 432. It could still be any of 144 creatures.)

      --- 1 am. The fire is low. What do you do? ---

      10 pm, by a high fire. You shouted, "Do you eat socks?" A knock. A long, long
      wait. Another. No.

      10 pm, by a high fire. Time passed. There is a slow scratching, like a
      fingernail on a door.

      11 pm, by a high fire. You shouted, "Do you hop?" A knock. A long, long wait.
      Another. No.

      Midnight, by a high fire. You shouted, "Are you afraid of the dark?" One
      quick, eager knock. Yes.

      For all that you know so far:
        It's the size of a teapot or a sheepdog or a pony or a haystack.
        It has two or three or seven eyes.
        It prowls or slithers or climbs.
        It eats meat or sweets or spoons or embers.
        It fears the dark.

      --- 1 am. The fire is low. What do you do? ---

      You zip up the tent. Whatever it was, it will never have to decide.
      """
  })
}

// The last word of each knocked answer.
fn answers(seed: Int, lines: [Str]) -> Text {
  transcript("--seed {seed}", lines.join("\n") + "\nquit\n")
    .words()
    .filter(word => word is "Yes." | "No.")
    .join(" ")
}

test "five guesses no longer get five noes" with scenarios {
  guesses = [
    "Are you small?", "Do you hop?", "Do you eat meat?", "Do you eat socks?", "Do you fear fire?",
  ]

  // It isn't small, so a yes to meat would leave nothing harmless. The yes waits for the socks.
  with_game(() => { expect answers(3, guesses) == "No. No. No. Yes. No." })
}

test "meat gets the yes that's owed while it could still be tiny" (seed: u32) with scenarios {
  with_game(() => {
    story = scenes(transcript("--seed {seed}", "Do you hop?\nDo you hop?\nDo you eat meat?\n"))
    expect story[2].paragraphs[0].ends_with("Yes.")
    description = story[4].paragraphs[2]
    expect description.contains("size of a teapot") and description.contains("nothing but meat")
  })
}
