test "there are 960 creatures, all different" {
  expect all().size == 960
  expect Set.of(all()).size == 960
}

test "a creature's species and description give its parts" {
  beast = Creature { bulk: :large, appetite: :wool, gait: :hops, fear: :solitude, eyes: :three }
  expect beast.species() == "Greater Lonesome Sockhopper"
  expect beast.description()
    == "It is the size of a pony, and it has three eyes. It hops on one broad foot, "
      + "eats nothing but socks, and is terribly afraid of being alone."
}

test "only meat-eaters that are bigger than a teapot are dangerous" {
  dangerous = all().filter(beast => not beast.is_harmless())
  expect dangerous.size == 3 * 4 * 4 * 3
  expect dangerous.all(beast => beast.appetite == :meat and beast.bulk != :tiny)
}
