import ./parser { parse }

test "putting out and throwing go by what's put out, and where it's thrown" {
  expect parse("put out some bacon") == :act(:throw(:bacon))
  expect parse(each("throw coal on the fire", "throw wood in the fire")) == :act(:deed(:stoke))
  expect parse("throw a log on the fire and toast a marshmallow") == :act(:deed(:stoke))
  expect parse(each("dim the flashlight", "put out the torch")) is :unclear(_)
  expect parse(each("put out the fire", "put it out", "dim the fire")) == :act(:deed(:bank))
}

test "what's meant for the fire doesn't reach the creature, nor the other way around" {
  scrap = each(Scrap.all)
  for phrase in verb_phrases(:throw).split(',') {
    expect parse("{phrase} {scrap.noun}") == :act(:throw(scrap))
    for place in ["on", "onto", "in", "into"] {
      for fire in ["fire", "campfire", "flames"] {
        expect parse("{phrase} {scrap.noun} {place} the {fire}") is not :act(:throw(_))
      }
    }
  }

  for phrase in verb_phrases(:deed(:bank))
      .split(',')
      .filter(phrase => not phrase.contains("fire")) {
    expect parse("{phrase} the flashlight") is :unclear(_)
  }
}
