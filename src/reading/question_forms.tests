import ./parser { parse }

test "a question that mentions a deed is asked, and not acted out" {
  expect parse(each("Could you come closer?", "Is that a log?", "Has it gone to sleep?"))
    == :act(:ask(:open(:other)))
  expect parse(each("Can it walk", "You walk?", "So is it able to walk?"))
    == :act(:ask(:whether(:moves(:prowls))))
  expect parse("scream \"who's there?\"") == :act(:ask(:open(:name)))
  expect parse("Can I throw the bacon?") == :act(:throw(:bacon))
}

test "a question about the creature is asked, whatever deed it mentions" {
  opener = each("can", "could", "will", "won't", "would", "did", "didn't", "does", "might", "must")
  subject = each("you", "it", "he", "she", "they", "that thing", "the creature", "anyone")
  for verb in keywords.verbs {
    for phrase in keywords.verb_phrases(verb).split(',') {
      expect parse("{opener} {subject} {phrase} the bacon?") is :act(:ask(_))
    }
  }
}
