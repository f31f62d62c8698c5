import ./deeds { Deed }
import ./signs { Dread }
import ./testing/samples { draw_actions }

const listen = Action.deed(:listen)

fn fires(actions: [Action]) -> List<Fire> {
  var camp = Night.new(1)
  actions.map(action => {
    _ = camp.act(action)
    camp.fire()
  })
}

test "the fire burns low after three hours, unless it's tended" {
  expect fires([listen; 4]) == [:high, :high, :low, :low]
  expect fires([:deed(:bank), :deed(:stoke), listen, listen, listen])
    == [:low, :high, :high, :high, :low]
}

test "a test gives the same result once the fire is back as it was" (seed: u64) {
  var camp = Night.new(seed)
  first = camp.act(:deed(:look))[0]
  for deed in [Deed.bank, :look, :stoke] { _ = camp.act(:deed(deed)) }
  again = camp.act(:deed(:look))[0]
  expect again != first and again.replace("It goes just as before. ", "") == first
}

test "three noises come unasked, and they go from eerie to dire to calm" (seed: u64) {
  var camp = Night.new(seed)
  for _ in Hour.all { _ = camp.act(listen) }
  heard = camp.teller.clues.filter(clue => clue.trial.action is :overhear(_))
  expect heard.map(clue => clue.sign.dread()) == [:eerie, :dire, :calm]
}

// Each of these nights tries eight different things, at random.
fn sample_nights() -> List<Night> {
  List.filled_by(200, seed => {
    var camp = Night.new(u64(seed))
    for action in draw_actions(:all_different, random.stream(1, seed)) { _ = camp.act(action) }
    camp
  })
}

fn percent(nights: [Night], hour: Hour, dread: Dread) -> Int {
  felt = nights.count(camp => {
    camp.teller.clues.first_where(clue => clue.hour == hour)?.sign.dread() == dread
  })

  felt * 100 / nights.size
}

test "dread builds toward midnight and eases before dawn, and the creature stays undecided" {
  set_time_limit(120s)
  nights = sample_nights()
  expect percent(nights, :midnight, :dire) > percent(nights, :ten, :dire)
  for hour in [Hour.midnight, :one, :two] {
    expect percent(nights, hour, :dire) > 2 * percent(nights, hour, :calm)
  }

  for hour in [Hour.three, :four, :five] {
    expect percent(nights, hour, :calm) > percent(nights, hour, :dire)
  }

  expect nights.count(camp => camp.teller.suspects.size > 1) > nights.size * 3 / 4
}

test "a fright that has to be repeated late in the night comes with comfort" {
  var camp = Night.new(1)
  told = Hour.all.map(_ => camp.act(:count_eyes)[0])
  expect told[4].ends_with(camp.teller.clues[0].sign.text())
  expect told[7].ends_with("Now you almost smile.")
}

test tally {
  960, 312 => "(That rules out 648. It could still be any of 312 creatures.)"
  3, 2     => "(That rules out 1. It could still be any of 2 creatures.)"
  2, 2     => "(It could still be any of 2 creatures.)"
  2, 1     => "(There is only one thing that it can be.)"
  1, 1     => "(There is only one thing that it can be.)"
}

test "thinking goes over the clues, and leaves out what they have ruled out" {
  var camp = Night.new(1)
  expect camp.think()[0].contains("It has two or three or seven eyes.")
  _ = camp.act(:count_eyes)
  [count, _noise, possibilities] = camp.think() else panic("there are two clues")
  expect count.starts_with("10 pm, by a high fire. You counted its eyes.")
  expect possibilities.contains("It has {camp.teller.suspects[0].eyes.name} eyes.")
}

test "at dusk, thinking leaves everything open" {
  [possibilities] = Night.new(1).think() else panic("there are no clues yet")
  expect possibilities.lines() == [
    "For all that you know so far:",
    "  It's the size of a teapot or a sheepdog or a pony or a haystack.",
    "  It has two or three or seven eyes.",
    "  It prowls or hops or slithers or climbs.",
    "  It eats meat or sweets or socks or spoons or embers.",
    "  It fears fire or loud noises or the dark or being alone.",
  ]
}
