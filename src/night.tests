import ./deeds { Deed }

const listen = Action.deed(:listen)

fn fires(actions: [Action]) -> List<Fire> {
  var camp = Night.new(1)
  actions.map(action => {
    _ = camp.act(action)
    camp.fire()
  })
}

test "the fire burns low after four hours, unless it's tended" {
  expect fires([listen; 5]) == [:high, :high, :high, :low, :low]
  expect fires([:deed(:bank), :deed(:stoke), listen, listen, listen, listen])
    == [:low, :high, :high, :high, :high, :low]
}

test "a test gives the same result once the fire is back as it was" (seed: u64) {
  var camp = Night.new(seed)
  first = camp.act(:deed(:look))[0]
  for deed in [Deed.bank, :look, :stoke] { _ = camp.act(:deed(deed)) }
  again = camp.act(:deed(:look))[0]
  expect again != first and again.replace("It goes just as before. ", "") == first
}

test "three noises come unasked, and they go from eerie to dire to calm" (seed: u64) {
  var camp = Night.new(seed)
  for _ in Hour.all { _ = camp.act(listen) }
  heard = camp.teller.clues.filter(clue => clue.trial.action is :overhear(_))
  expect heard.map(clue => clue.sign.dread()) == [:eerie, :dire, :calm]
}
