// Says when the start of a line is a friend's name.
import unicode
import ./question_forms
import ./retreat
import ./sentence { Sentence }

// A line that's cut after a friend's name. The rest is in lower case.
pub data NamedLine { name: Text, rest: Text }

// Returns each way to cut a name off the line, longest first, so "Mary Pat" comes before "Mary".
// The line may have the name in any case.
pub fn cuts(line: Str, names: [Text]) -> List<NamedLine> {
  if names.is_empty() { return [] }

  lowered = unicode.lower(unicode.trim(line))
  var found = List<NamedLine>(), spellings = Set<Text>()
  for name in names.sorted_by(name => -name.size) {
    spelling = unicode.lower(unicode.trim(name))
    rest = lowered.strip_prefix(spelling) else continue
    if spellings.has(spelling) or not is_used_as_name(name, rest) { continue }

    found.push(NamedLine { name, rest: rest.trim_chars(ascii_set(" ,:")) })
    spellings.add(spelling)
  }

  found
}

// A name has to be a whole word, with something after it. Nor is it a name where the rest needs it
// as an ordinary word, as in "We go away" and "Will it hide". After a pause, as in "Will, you
// hide", it doesn't open a question.
fn is_used_as_name(name: Str, rest: Str) -> Bool {
  (next, _) = rest.bytes.decode_char(0) else return false
  if unicode.is_letter(next) or next.is_digit() or next is '\'' | '’' { return false }

  word = Sentence(name)
  if retreat.is_who_leaves(word, rest) { return false }

  has_pause = unicode.trim(rest).get(0)?.is_letter() != true
  has_pause or not question_forms.opens_question(word, rest)
}
