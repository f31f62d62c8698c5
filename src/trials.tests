import ./creature { Appetite, Fear, Gait }
import ./questions { Guess, Topic }

pub fn all_questions() -> List<Question> {
  var guesses: List<Guess> = [:is_big, :is_small]
  guesses.extend(Appetite.all.map(appetite => Guess.eats(appetite)))
  guesses.extend(Gait.all.map(gait => Guess.moves(gait)))
  guesses.extend(Fear.all.map(fear => Guess.fears(fear)))
  guesses.map(guess => Question.whether(guess)) + Topic.all.map(topic => Question.open(topic))
}

// All that the campers can choose to do.
pub fn all_actions() -> List<Action> {
  var actions: List<Action> = [:count_eyes]
  actions.extend(Scrap.all.map(scrap => Action.throw(scrap)))
  actions.extend(all_questions().map(question => Action.ask(question)))
  actions.extend(Deed.all.map(deed => Action.deed(deed)))
  actions
}

pub fn all_trials() -> List<Trial> {
  actions = all_actions() + Noise.all.map(noise => Action.overhear(noise))
  actions.flat_map(action => Fire.all.map(fire => Trial { action, fire }))
}

test "whatever the campers try tells some creatures from others, and a noise tells none" {
  for trial in all_trials() {
    results = Set.of(creature.all().map(beast => react(beast, trial).sign.text()))
    expect (results.size == 1) == (trial.action is :overhear(_))
  }
}

test "a count gives the creature's number of eyes" {
  fire = each(Fire.all)
  for beast in creature.all() {
    digit = match beast.eyes {
      :two => "2"
      :three => "3"
      :seven => "7"
    }

    expect react(beast, Trial { action: :count_eyes, fire }).sign.text()
      == "You count {digit} eyes. You count again, to be sure: {digit}."
  }
}

test "the knocks agree with the description that's given at dawn" {
  (guess, words) = each(
    (Guess.is_big, "a pony,a haystack"),
    (Guess.is_small, "a teapot,a sheepdog"),
    (Guess.eats(:tin), "but spoons"),
    (Guess.moves(:hops), "It hops"),
    (Guess.fears(:dark), "afraid of the dark"),
  )
  for beast in creature.all() {
    told = react(beast, Trial { action: :ask(:whether(guess)), fire: :high }).sign.text()
    is_true = words.split(',').any(word => beast.description().contains(word))
    expect told.ends_with(if is_true { "Yes." } else { "No." })
  }
}

// Phrases that give something away, and whether each would be true of this creature and this fire.
fn giveaways(beast: Creature, fire: Fire) -> List<(Text, Bool)> {
  [
    ("tiny", beast.bulk == :tiny),
    ("is small", beast.bulk is :tiny | :middling),
    ("its big", beast.bulk is :large | :huge),
    ("its weight", beast.bulk is :large | :huge),
    ("huge", beast.bulk == :huge),
    ("loves meat", beast.appetite == :meat),
    ("doesn't eat meat", beast.appetite != :meat),
    ("loves sweets", beast.appetite == :sweets),
    ("doesn't eat sweets", beast.appetite != :sweets),
    ("loves socks", beast.appetite == :wool),
    ("loves spoons", beast.appetite == :tin),
    ("loves embers", beast.appetite == :embers),
    ("prowl", beast.gait == :prowls),
    ("feet", beast.gait == :prowls),
    ("hopp", beast.gait == :hops),
    ("hops", beast.gait == :hops),
    ("foot", beast.gait != :slithers),
    ("slither", beast.gait == :slithers),
    ("climb", beast.gait == :climbs),
    ("up a tree", beast.gait == :climbs),
    ("its tree", beast.gait == :climbs),
    ("fears fire", beast.fear == :fire),
    ("fears loud noises", beast.fear == :noise),
    ("fears the dark", beast.fear == :dark),
    ("hates being alone", beast.fear == :solitude),
    ("two", beast.eyes == :two),
    ("third eye", beast.eyes == :three),
    ("three", beast.eyes == :three),
    ("seven", beast.eyes == :seven),
    ("eats meat", beast.appetite == :meat),
    ("eats sweets", beast.appetite == :sweets),
    ("eats socks", beast.appetite == :wool),
    ("eats spoons", beast.appetite == :tin),
    ("eats embers", beast.appetite == :embers),
    ("fire was low", fire == :low),
    ("fire was high", fire == :high),
  ]
}

test "no reason gives a creature a part that it doesn't have" {
  trial = each(all_trials())
  for beast in creature.all() {
    reason = react(beast, trial).reason
    for (phrase, is_true) in giveaways(beast, trial.fire) {
      expect is_true or not reason.contains(phrase)
    }
  }
}
