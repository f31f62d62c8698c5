test "scraps are thrown, in the campers' own words" {
  expect parse("throw bacon") == :act(:throw(:bacon))
  expect parse("We TOSS it some marshmallows!") == :act(:throw(:marshmallow))
  expect parse("offer it a hot dog") == :act(:throw(:bacon))
  expect parse("throw a scrap") == :act(:throw(:crust))
  expect parse("throw a rock at the sock") == :act(:throw(:stone))
  expect parse("a spoon") == :act(:throw(:spoon))
  for scrap in Scrap.all { expect parse("throw {scrap.noun}") == :act(:throw(scrap)) }
}

test "eyes are counted" {
  expect parse(each("count", "count the eyes", "How many eyes?")) == :act(:count_eyes)
}

test "commands that take no time" {
  expect parse(each("help", "?", "", "  ")) == :help
  expect parse("Go to sleep.") == :sleep
  expect parse("QUIT") == :quit
}

test "a line that isn't clear does nothing" {
  expect parse("throw the tent") == :unclear(:no_scrap)
  expect parse(each("don't throw the bacon", "Don’t count")) == :unclear(:negative)
  expect parse(each("xyzzy", "eat the bacon", "overthrow hamlet", "quit it")) == :unclear(:unknown)
}

test "any line can be parsed" (line: Text) { _ = parse(line) }
