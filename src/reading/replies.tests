import ../testing/game { heard }

// What help lists under one of its headings, in the order that it lists them.
fn listed_in_help(heading: Str, next: Str) -> List<Text> {
  (_, some(from_heading)) = help.cut_text("\n  {heading} ") else panic("help has changed")
  listing = from_heading.cut_text(next).0.replace("?", "?,").replace("...", "")
  listing.split(',').map(phrase => copy phrase.trim()).filter(phrase => not phrase.is_empty())
}

test "all that help suggests is acted on at once" {
  scraps = listed_in_help("throw", "\n  ask")
  questions = listed_in_help("ask", "\n  study it")
  deeds = listed_in_help("study it", "\n  or") + listed_in_help("or", "\nThese")
  expect (scraps.size, questions.size, deeds.size) == (7, 6, 10)

  for scrap in scraps {
    expect heard(scrap, []) is :act(:throw(_)) and heard("throw {scrap}", []) == heard(scrap, [])
  }

  for asked in questions {
    expect heard(asked, []) is :act(:ask(_)) and heard("ask {asked}", []) == heard(asked, [])
  }

  for deed in deeds { expect heard(deed, []) is :act(_) }
}

test "help ends with a bet that can be placed" {
  expect help.ends_with(
    "out).\nYou can also bet on what it is: I bet it hops. Early bets win the most."
  )
  expect heard("I bet it hops.", []) == :bet(none, :gait(:hops))
}
