import server/scenarios
import ./trials { Action }
import ./testing/samples { all_trials }

const bacon = Trial { action: :throw(:bacon), fire: :high }

test "it gives the hour's mood, when it can" (seed: u32) {
  hour = each(Hour.all)
  var teller = Storyteller.new(), rng = random.new(seed)
  expect teller.tell(bacon, hour, edit rng).dread() == hour.mood
}

test "the mood is eerie until midnight, dire until 3 am, and then calm" {
  expect Hour.all.map(hour => (hour.label, hour.mood)) == [
    ("10 pm", :eerie),
    ("11 pm", :eerie),
    ("Midnight", :dire),
    ("1 am", :dire),
    ("2 am", :dire),
    ("3 am", :calm),
    ("4 am", :calm),
    ("5 am", :calm),
  ]
}

test "it gives up the mood to keep enough creatures in reserve" {
  expect misfit(:midnight, :calm, 50) < misfit(:midnight, :dire, 49)
  expect misfit(:midnight, :calm, 49) < misfit(:midnight, :dire, 48)
  expect misfit(:midnight, :dire, 50) < misfit(:midnight, :eerie, 500)
  expect misfit(:midnight, :eerie, 50) < misfit(:midnight, :calm, 500)
}

test "before midnight, dire beats calm only if it keeps the reserve" {
  hour = each(Hour.ten, :eleven)
  enough = hour.reserve
  expect misfit(hour, :eerie, enough) < misfit(hour, :dire, 500)
  expect misfit(hour, :dire, enough) < misfit(hour, :calm, 500)
  expect misfit(hour, :calm, enough) < misfit(hour, :dire, enough - 1)
  expect misfit(hour, :calm, enough - 1) == misfit(hour, :dire, enough - 1)
}

test "a repeated test has the same result, though the mood has changed" (seed: u32) {
  var teller = Storyteller.new(), rng = random.new(seed)
  first = teller.tell(bacon, :midnight, edit rng)
  expect teller.tell(bacon, :five, edit rng) == first
}

data Step { which: u8, hour: Hour }

test "the suspects are the creatures that would have told the same story" (
  seed: u32,
  steps: List<Step>,
) {
  choices = all_trials()
  var teller = Storyteller.new(), rng = random.new(seed), story = List<(Trial, Text)>()
  for step in steps {
    trial = choices[Int(step.which) % choices.size]
    sign = teller.tell(trial, step.hour, edit rng)
    story.push((trial, sign.text()))
  }

  fitting = creature.all().filter(beast => {
    story.all(((trial, told)) => trials.react(beast, trial).sign.text() == told)
  })

  expect teller.suspects == fitting
  expect fitting.has(teller.reveal(edit rng))
}

test "the clue against a trait is the one that ruled out the last creature that has it" (
  seed: u32,
  steps: [Step; 8],
) {
  choices = all_trials()
  var teller = Storyteller.new(), rng = random.new(seed), expected = Map<Trait, Clue>()
  for step in steps {
    trial = choices[Int(step.which) % choices.size]
    clue = Clue { hour: step.hour, trial, sign: teller.tell(trial, step.hour, edit rng) }
    for trait in traits.all {
      is_possible = teller.suspects.any(beast => trait.is_true_of(beast))
      if not is_possible and not expected.has(trait) { expected[trait] = clue }
      expect teller.clue_against(trait) == expected.get(trait)
    }
  }
}
