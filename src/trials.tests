import ./creature { Appetite, Fear, Gait }
import ./testing/samples { all_trials }

test "whatever the campers try tells some creatures from others, and a noise tells none" {
  for trial in all_trials() {
    results = Set.of(creature.all().map(beast => react(beast, trial).sign.text()))
    expect (results.size == 1) == (trial.action is :overhear(_))
  }
}

// Otherwise a creature would be ruled out for a difference that the campers can't see.
test "different outcomes of a trial read differently" {
  trial = each(all_trials())
  outcomes = Set.of(creature.all().map(beast => react(beast, trial).sign)).keys()
  expect Set.of(outcomes.map(sign => sign.text())).size == outcomes.size
}

test "a count gives the creature's number of eyes" {
  fire = each(Fire.all)
  for beast in creature.all() {
    digit = match beast.eyes {
      :two => "2"
      :three => "3"
      :seven => "7"
    }

    expect react(beast, Trial { action: :count_eyes, fire }).sign.text()
      == "You count {digit} eyes. You count again, to be sure: {digit}."
  }
}

// Each yes-or-no question as it's printed, and the words at dawn that would make the answer yes.
const confirmations: List<(Text, Text)> = [
  ("Are you bigger than I am?", "size of a pony,size of a haystack"),
  ("Are you smaller than I am?", "size of a teapot,size of a sheepdog"),
  ("Do you eat meat?", "nothing but meat"),
  ("Do you eat sweets?", "nothing but sweets"),
  ("Do you eat socks?", "nothing but socks"),
  ("Do you eat spoons?", "nothing but spoons"),
  ("Do you eat embers?", "nothing but embers"),
  ("Do you prowl?", "It prowls"),
  ("Do you hop?", "It hops"),
  ("Do you slither?", "It slithers"),
  ("Do you climb?", "It climbs"),
  ("Are you afraid of fire?", "afraid of fire"),
  ("Are you afraid of loud noises?", "afraid of loud noises"),
  ("Are you afraid of the dark?", "afraid of the dark"),
  ("Are you afraid of being alone?", "afraid of being alone"),
]

test "the knocks agree with the description that's given at dawn" {
  trial = each(all_trials().filter(trial => trial.action is :ask(:whether(_))))
  [(question, words)] = confirmations.filter(
    ((asked, _)) => trial.action.narration().contains(asked)
  ) else panic("each yes-or-no question needs a confirmation")
  expect trial.action.recap().contains(question)
  for beast in creature.all() {
    told = react(beast, trial).sign.text()
    if words.split(',').any(word => beast.description().contains(word)) {
      expect told.starts_with("One") and told.ends_with("Yes.")
    } else {
      expect told.lower_ascii().contains("another") and told.ends_with("No.")
    }
  }
}

// Phrases that give something away, and whether each would be true of this creature and this fire.
fn giveaways(beast: Creature, fire: Fire) -> List<(Text, Bool)> {
  [
    ("tiny", beast.bulk == :tiny),
    ("is small", beast.bulk is :tiny | :middling),
    ("its big", beast.bulk is :large | :huge),
    ("its weight", beast.bulk is :large | :huge),
    ("huge", beast.bulk == :huge),
    ("loves meat", beast.appetite == :meat),
    ("doesn't eat meat", beast.appetite != :meat),
    ("loves sweets", beast.appetite == :sweets),
    ("doesn't eat sweets", beast.appetite != :sweets),
    ("loves socks", beast.appetite == :wool),
    ("loves spoons", beast.appetite == :tin),
    ("loves embers", beast.appetite == :embers),
    ("prowl", beast.gait == :prowls),
    ("feet", beast.gait == :prowls),
    ("hopp", beast.gait == :hops),
    ("hops", beast.gait == :hops),
    ("foot", beast.gait != :slithers),
    ("slither", beast.gait == :slithers),
    ("climb", beast.gait == :climbs),
    ("up a tree", beast.gait == :climbs),
    ("its tree", beast.gait == :climbs),
    ("fears fire", beast.fear == :fire),
    ("fears loud noises", beast.fear == :noise),
    ("fears the dark", beast.fear == :dark),
    ("hates being alone", beast.fear == :solitude),
    ("two", beast.eyes == :two),
    ("third eye", beast.eyes == :three),
    ("three", beast.eyes == :three),
    ("seven", beast.eyes == :seven),
    ("eats meat", beast.appetite == :meat),
    ("eats sweets", beast.appetite == :sweets),
    ("eats socks", beast.appetite == :wool),
    ("eats spoons", beast.appetite == :tin),
    ("eats embers", beast.appetite == :embers),
    ("fire was low", fire == :low),
    ("fire was high", fire == :high),
  ]
}

test "no reason gives a creature a part that it doesn't have" {
  trial = each(all_trials())
  for beast in creature.all() {
    reason = react(beast, trial).reason
    for (phrase, is_true) in giveaways(beast, trial.fire) {
      expect is_true or not reason.contains(phrase)
    }
  }
}
