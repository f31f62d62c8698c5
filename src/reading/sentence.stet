// A typed line or a part of one, with its case and punctuation taken out so that phrases can be
// found in it.

pub type Sentence { words: List<Text>, pub readonly has_question_mark: Bool }

pub fn Sentence.new(line: Str) -> Sentence {
  var plain = ""
  for letter in line.lower_ascii().chars {
    match letter {
      'a'..='z' | '0'..='9' => plain.push_char(letter)
      '\'' | '’' => {}  // "Don't" is one word.
      else => plain.push(' ')
    }
  }

  Sentence { words: plain.words().map(word => copy word), has_question_mark: line.contains("?") }
}

// Whether the line has letters or pictures that a Sentence would leave out, as it does punctuation.
pub fn has_foreign_word(line: Str) -> Bool {
  line.chars.any(letter => Int(letter) > 127 and not letter.is_space() and letter is not '‐'..='…')
}

// Splits a line at its punctuation, and before each "and" or "then".
pub fn clauses(line: Str) -> List<Sentence> {
  var found = List<Sentence>()
  for piece in line.replace("?", "?.").split_in(ascii_set(",.;!")) {
    whole = Sentence(piece)

    // A question mark by itself counts, as in "sleep!?", but a run of them says no more than one.
    if whole.is_empty() and whole.has_question_mark and found.last()?.is_empty() != true {
      found.push(whole)
    }

    var start = 0
    for end in 1..=whole.words.size {
      if end == whole.words.size or whole.words[end] is "and" | "then" {
        found.push(whole.slice(start, end))
        start = end
      }
    }
  }

  found
}

fn Sentence.slice(self, start: Int, end: Int) -> Sentence {
  has_question_mark = @has_question_mark and end == @words.size
  Sentence { words: copy @words[start..end], has_question_mark }
}

pub fn Sentence.append(edit self, clause: Sentence) {
  @words.extend(clause.words)
  @has_question_mark = @has_question_mark or clause.has_question_mark
}

pub fn Sentence.is_empty(self) -> Bool { @words.is_empty() }

pub fn Sentence.word(self, at: Int) -> Str? { try @words.get(at) }

// Returns how many words come before the earliest of these phrases, which have commas between them.
// A phrase also matches its plural.
pub fn Sentence.find(self, phrases: Str) -> Int? {
  phrases.split(',').filter_map(phrase => @find_phrase(phrase.words().list())).min()
}

fn Sentence.find_phrase(self, phrase: [Str]) -> Int? {
  for start in 0..=@words.size - phrase.size {
    if begins_with(@words[start..], phrase) { return start }
  }

  none
}

fn begins_with(words: [Text], phrase: [Str]) -> Bool {
  for at, wanted in phrase {
    if not is_form_of(words[at], wanted) { return false }
  }

  true
}

fn is_form_of(word: Str, singular: Str) -> Bool {
  // The shortest words have no plural, or "his" would count as "hi", and "is" as "I".
  word == singular or (singular.size > 2 and word.strip_suffix("s") == singular)
}

pub fn Sentence.has(self, phrases: Str) -> Bool { @find(phrases) is not none }

// Returns the words that these phrases can begin with, and their plurals.
pub fn first_words(phrases: Str) -> Set<Text> {
  firsts = phrases.split(',').filter_map(phrase => phrase.words().first())
  Set.of(firsts.flat_map(word => [copy word, "{word}s"]))
}

pub fn Sentence.has_any_word(self, words: Set<Text>) -> Bool { @words.any(word => words.has(word)) }

// Whether each of its words is part of one of these phrases.
pub fn Sentence.has_only(self, phrases: Str) -> Bool {
  allowed = phrases.split(',').map(phrase => phrase.words().list())
  var covered = 0
  for start in 0..@words.size {
    for phrase in allowed {
      if phrase.size <= @words.size - start and begins_with(@words[start..], phrase) {
        covered = max(covered, start + phrase.size)
      }
    }

    if covered <= start { return false }
  }

  true
}

// Returns the words before the earliest of these phrases, or all the words if it has none of them.
pub fn Sentence.until(self, phrases: Str) -> Sentence { @slice(0, @find(phrases) else @words.size) }

// Returns the earliest of these phrases and the words after it, or all the words if it has none.
pub fn Sentence.starting_at(self, phrases: Str) -> Sentence {
  @slice(@find(phrases) else 0, @words.size)
}

// Leaves out each of these words, which have commas between them.
pub fn Sentence.without(self, words: Str) -> Sentence {
  unwanted = words.split(',').map(word => word.trim())
  kept = @words.filter(word => not unwanted.any(other => is_form_of(word, other)))
  Sentence { words: kept, has_question_mark: @has_question_mark }
}

// Whether the sentence is one of these phrases, and nothing more.
pub fn Sentence.is_just(self, phrases: Str) -> Bool {
  whole = @words.join(" ")
  phrases.split(',').any(phrase => phrase.trim() == whole)
}

// Whether the sentence is one of these things, such as "socks" or "a sock", and nothing more.
pub fn Sentence.is_nothing_but(self, things: Str) -> Bool { is_one_of(@without_articles(), things) }

// Returns the first choice that the sentence names, if it says nothing more.
pub fn Sentence.only_named<T: Copy>(self, choices: [T], things: fn(T) -> Text) -> T? {
  named = @without_articles()
  choices.first_where(choice => is_one_of(named, things(choice)))
}

fn Sentence.without_articles(self) -> Text { @without("a, an, the, some").words.join(" ") }

fn is_one_of(named: Str, things: Str) -> Bool {
  things.split(',').any(thing => is_form_of(named, thing.trim()))
}

// Returns the choice whose phrases come earliest in the sentence. The first choice wins a tie.
pub fn Sentence.first_named<T: Copy>(self, choices: [T], phrases: fn(T) -> Text) -> T? {
  named = choices.filter_map(choice => @find(phrases(choice)).map(at => (at, choice)))
  named.min_by(((at, _)) => at).map(((_, choice)) => choice)
}
