fn after_offer(line: Str) -> Command {
  var listener = Listener.new()
  expect listener.hear("build a trap") == :offer(:deed(:stoke))
  listener.hear(line)
}

test "yes and no answer an offer, in any case" {
  expect after_offer(each("yes", "y", "YES", "Y", " Yes! ")) == :act(:deed(:stoke))
  expect after_offer(each("no", "n", "NO", "N", "No.")) == :unclear(:negative)
}

test "any other line drops the offer, and is read afresh" {
  line =
    each("think", "help", "", "quit", "sleep", "sing", "yes please", "yeah", "no, hide!", "yes?")
  var listener = Listener.new(), fresh = Listener.new()
  _ = listener.hear("build a trap")
  expect listener.hear(line) == fresh.hear(line)
  expect listener.hear("yes") == fresh.hear("yes")
}

test "with no offer, yes and no aren't understood" {
  var listener = Listener.new()
  expect listener.hear(each("yes", "y", "no", "n")) == :unclear(:unknown)
}
