test "a bet begins with bet, bets, I bet or we bet, in any case" {
  opener = each("bet", "bets", "I bet", "we bet", "BETS", "  i \t Bet", "\"We bet", "'bet", "— bet")
  terms = each("", "!", " it hops", ": throw the bacon")
  expect terms_in(opener + terms) == terms
}

test "no other line is a bet" {
  line = each(
    "",
    "I",
    "better hide",
    "we between",
    "I bets it hops",
    "they bet it hops",
    "hide, I bet",
    "Bet's hiding",
    "betä",
    "bet3",
    "小明 bets it hops",
    "I don't bet",
  )
  expect terms_in(line) is none
}

test "every trait is understood as it's worded, whatever the case and closing punctuation" {
  trait = each(traits.all)
  words = each("", "that ") + trait.wording()
  for closing in ["", ".", "!!", "?", " ...", "…", "！", "\""] {
    expect trait_in(words + closing) == trait and trait_in(words.upper_ascii() + closing) == trait
  }

  for (usual, other) in [
    ("it's", "it is"),
    ("it's", "it’s"),
    ("two", "2"),
    ("three", "3"),
    ("seven", "7"),
    ("it fears", "it's afraid of"),
    ("it fears", "it is afraid of"),
  ] {
    expect trait_in(words.replace(usual, other)) == trait
  }
}

test "other plain wordings are understood" {
  expect trait_in(each("it's as big as a pony", "it is pony-sized")) == :bulk(:large)
  expect trait_in(each("on 3 eyes", "it's got three eyes")) == :eyes(:three)
  expect trait_in(each("you it hops", "the creature can hop")) == :gait(:hops)
  expect trait_in(each("it eats bacon", "it eats nothing but meat")) == :appetite(:meat)
  expect trait_in(each("it's scared of noise", "it fears loud noises")) == :fear(:noise)
}

test "words that only look like a trait name none" {
  terms = each(
    "",
    "it",
    "it's a bear",
    "it's a pony",
    "it's bigger than a pony",
    "it's twice the size of a pony",
    "it has 4 eyes",
    "it has 23 eyes",
    "it has three legs",
    "it has more than two eyes",
    "it eats fire",
    "it fears socks",
    "it likes the dark",
    "the fire fears it",
    "Bo hops",
  )
  expect trait_in(terms) is none
}

test "two traits are refused, even if they share their words" {
  first = each(traits.all)
  for second in traits.all.filter(other => other != first) {
    for joint in [" and ", " or ", ", ", ". "] {
      expect trait_in(first.wording() + joint + second.wording()) is none
    }
  }
}

test "two traits of one part are refused" {
  terms = each(
    "it hops or climbs",
    "it has two or three eyes",
    "it eats socks, spoons",
    "it fears fire and the dark",
    "it's the size of a pony/haystack",
  )
  expect trait_in(terms) is none
}

test "a denial is refused, wherever it's put" {
  words = each(traits.all).wording().words().map(word => copy word)
  for denial in [
    "not", "no", "never", "doesn't", "isn’t", "can't", "hardly", "anything but", "不",
  ] {
    for at in 0..=words.size {
      expect trait_in("{words[..at].join(" ")} {denial} {words[at..].join(" ")}") is none
    }
  }
}

test "any line can be read" (line: Text) {
  _ = terms_in(line)
  _ = trait_in(line)
}
