// Works out whether a line is a bet, and what it's a bet on.
import unicode
import ./asking
import ./sentence { Sentence }
import ../traits { Trait }

// Returns what follows "bet", "bets", "I bet" or "we bet", if the line begins with one of those.
pub fn terms_in(line: Str) -> Str? {
  (first, rest) = first_word(line)
  if first is "bet" | "bets" { return rest }
  if first is not "i" | "we" { return none }

  (second, terms) = first_word(rest)
  if second == "bet" { terms } else { none }
}

// Returns it in lower case, and all that follows it. A Sentence won't do here, since it would find
// "bets" at the start of both "Bet's hiding" and "小明 bets".
fn first_word(line: Str) -> (Text, Str) {
  var word = ""
  for (at, letter) in unicode.char_indices(line) {
    is_apostrophe = letter is '\'' | '’' and not word.is_empty()
    if unicode.is_letter(letter) or letter.is_digit() or is_apostrophe {
      word.push_char(letter.lower_ascii())
    } else if not word.is_empty() {
      return (word, line[at..])
    }
  }

  (word, "")
}

// A bet can't be taken back, so each word has to belong to the trait or be filler. That also turns
// away a second trait, and any way of denying one.
pub fn trait_in(terms: Str) -> Trait? {
  if terms.chars.any(letter => Int(letter) > 127 and unicode.is_letter(letter)) { return none }

  Sentence(terms).without(filler).only_named(traits.all, wordings)
}

const filler = "that, you, on, it, its, creature, thing, is, has, got, the, a, an, of, being"

// The ways to name a trait, once the filler is left out.
fn wordings(trait: Trait) -> Text {
  match trait {
    :bulk(bulk) => {
      likeness = bulk.likeness.trim_prefix("a ")
      "size {likeness}, as big as {likeness}, {likeness} sized"
    }
    :eyes(eyes) => "{eyes.name} eye, {eyes.count} eye"
    :gait(gait) => "{gait.verb}, can {gait.verb}"
    :appetite(appetite) => pairings("eats, eats nothing but", asking.food_phrases(appetite))
    :fear(fear) => pairings(
      "fears, afraid, scared, frightened",
      asking.fear_phrases(fear) + if fear == :noise { ", loud noise" } else { "" },
    )
  }
}

// Puts each of the verbs before each of the things. All three lists have commas between phrases.
fn pairings(verbs: Str, things: Str) -> Text {
  verbs.split(',')
    .list()
    .flat_map(verb => things.split(',').map(thing => "{verb} {thing.trim()}"))
    .join(",")
}
