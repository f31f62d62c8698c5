import ../testing/game { heard }

test "a line that says just that brings sleep" {
  expect heard(each("Go to sleep.", "let's sleep"), []) == :sleep
}

// Each way to write a part of a line about sleep, and whether README.md's rule allows it.
const margins = [
  ("", true),
  (" ", true),
  ("!", true),
  (" . !. ", true),
  ("?", false),
  ("？", false),
  ("\"", false),
  (" 🚫 ", false),
  (" 不要 ", false),
  (", no, ", false),
  (" Will ", false),
  (". Sing. ", false),
]

const sleepers = [
  ("", true),
  ("I ", true),
  ("we ", true),
  ("lets ", true),
  ("Let's ", true),
  ("LET’S ", true),
  ("let us ", false),
  ("I'll ", false),
  ("we all ", false),
  ("I we ", false),
  ("we, ", false),
]

const bedtimes = [
  ("sleep", true),
  ("Go to SLEEP", true),
  ("go to bed", true),
  ("sleeps", false),
  ("go sleep", false),
  ("go to. sleep", false),
  ("dawn", false),
  ("wait for dawn", false),
]

test "a line brings sleep just when all of its parts are as the rule says" {
  (before, is_before_allowed) = each(margins)
  (bedtime, is_bedtime_allowed) = each(bedtimes)
  for (sleeper, is_sleeper_allowed) in sleepers {
    for (after, is_after_allowed) in margins {
      expect (heard("{before}{sleeper}{bedtime}{after}", ["Will", "Dawn", "We"]) == :sleep)
        == (is_before_allowed and is_sleeper_allowed and is_bedtime_allowed and is_after_allowed)
    }
  }
}

// There's no going back from the end of the night, so it mustn't come from a guess.
test "a line that's only partly understood never ends the night" (letters: List<u8>, place: u8) {
  line = each("sleep", "we go to sleep", "let's go to bed", "quit")
  expect heard(line, []) is :sleep | :quit

  var words = line.words().map(word => copy word), unknown = "zz"
  for letter in letters { unknown.push('a' + letter % 26) }
  words.insert(Int(place) % (words.size + 1), unknown)
  expect heard(words.join(" "), []) is not :sleep | :quit
}
