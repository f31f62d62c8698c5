fn rests(line: Str, names: [Text]) -> List<Text> { cuts(line, names).map(cut => cut.rest) }

test "a line is cut after each name that it begins with, longest first and once each" {
  expect cuts(" MARY PAT: Hide", ["Bo", "Mary", "Mary Pat", "mary"])
    == [NamedLine { name: "Mary Pat", rest: "hide" }, NamedLine { name: "Mary", rest: "pat: hide" }]
}

test "a name is a whole word at the start, with something after it" {
  expect rests(each("Bo", "Bob hides", "Boé hides", "Bo2 hides", "Bo's hiding", "hide Bo"), ["Bo"])
    .is_empty()
}

test "a name that's also a word is a name, unless the rest needs that word" {
  names: List<Text> = ["We", "Will"]
  expect rests(each("We go away", "We all go away", "We hide, we go away", "Will it hide"), names)
    .is_empty()
  expect rests(each("We hide", "Will hide"), names) == ["hide"]
  expect rests("Will, you hide", names) == ["you hide"]
  expect rests("Will go away", names) == ["go away"]
}
