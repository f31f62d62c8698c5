// Says whether a line gives up the rest of the night.

// Sleep can't be undone, so this goes by the line as it was typed. A Sentence would leave out other
// clauses, symbols and emoji, any of which can change its meaning.
pub fn is_asked_for(line: Str) -> Bool {
  said = line.trim_chars(ascii_set(" .!")).lower_ascii()
  ["", "i ", "we ", "lets ", "let's ", "let’s "].any(
    lead => said.strip_prefix(lead) is some("sleep" | "go to sleep" | "go to bed")
  )
}
