// The claims about the story stop at `print`, so this is what says that its words reach the page.
test "wrapping keeps every word in order, and every row within the width" (
  indent: u8,
  word_sizes: List<u8>,
) {
  // Each word has its number in it, so that no two could change places unseen.
  words = List.filled_by(word_sizes.size, at => "{at}{"x".repeat(Int(word_sizes[at]) % 40)}")
  margin = " ".repeat(Int(indent) % 8)
  wrapped = rows(margin + words.join(" "))
  expect wrapped.map(row => row.trim_prefix(margin)).join(" ") == words.join(" ")
  expect wrapped.all(row => row.size <= 78 and row.starts_with(margin))
}

test "any line can be wrapped, and none of it is lost" (line: Text) {
  long = line.repeat(20)
  expect rows(long).join("").words().list().join("") == long.words().list().join("")
}

test "a line that's indented past the edge of the page is still wrapped to fit" {
  expect rows(" ".repeat(100) + "a b").all(row => row.size <= 78)
  expect rows("\n".repeat(100_000)).all(row => row.size <= 78)
}

test "no indent takes a row past the width, or loses a word" (indent: u8, word_count: u8) {
  words = List.filled_by(Int(word_count), at => "{at}")
  wrapped = rows(" ".repeat(Int(indent)) + words.join(" "))
  expect wrapped.all(row => row.size <= 78)
  expect wrapped.map(row => copy row.trim()).join(" ") == words.join(" ")
}
