// Prints the story, as whole lines that fit a terminal.
import unicode/wrapping

const width = 78

pub fn print(paragraphs: [Text]) {
  for paragraph in paragraphs {
    for line in paragraph.lines() {
      for row in rows(line) { Console.print(row) }
    }

    Console.print("")
  }
}

// A line that fits is left as it is, to keep pictures and columns. Any other keeps its indent,
// up to half of the page.
fn rows(line: Str) -> List<Text> {
  if line.char_count() <= width { return [line] }
  indent = min(line.size - line.trim_start().size, width / 2)
  wrapping
    .at_spaces(line, F64(width - indent), word => F64(word.char_count()))
    .map(row => " ".repeat(indent) + row)
}

expect rows("  a   b") == ["  a   b"]
expect rows("  {"x".repeat(74)} a b") == ["  {"x".repeat(74)} a", "  b"]
