// Says whether a sentence is a question. Which one it asks is up to asking.stet.
//
// There are three lists of words that can begin a question. They overlap, but each is looked for in
// a different place, and has only the words that can be trusted there.
import ./keywords
import ./sentence { Sentence }

// These are keywords for asking, and count anywhere in a sentence. So each has to make a question
// by itself: "can you" is here, but not the "can" of "Can we sing?".
pub const asking_phrases = "who, whos, what, whats, why, where, how, are you, arent you, do you, "
  + "dont you, can you, will you, would you, have you, did you, is it, does it, is there, are there"

// These count only as the first word, and before one of the `subjects`. There's no "do" or "have",
// since "do it" and "have it" can begin an order.
pub const leading_auxiliaries =
  "is, isnt, are, arent, was, wasnt, were, does, doesnt, did, didnt, has, hasnt, can, cant, "
    + "could, couldnt, will, wont, would, wouldnt, should, might, must"

// These never make a sentence a question. In one that's already taken for speech, they show where
// the question itself starts, so they can be as loose as the "if" of "ask the eyes if it hops".
pub const start_markers =
  "who, what, why, where, when, which, how, if, whether, about, your, their, "
    + "are, is, do, does, did, can, could, will, would"

const creature_words = "you, it, its, he, she, they, that, this, those, anyone, anybody, "
  + "the creature, the thing, the eye"

const subjects = "{creature_words}, there"

// This is the strict test, which outranks any verb or refusal in the sentence. "Can it sing" and
// "You sing?" pass it, but "Can we sing?" is something to do.
pub fn asks_about_creature(sentence: Sentence) -> Bool {
  if sentence.find(leading_auxiliaries) == 0 and sentence.find(subjects) == 1 { return true }

  sentence.has_question_mark
    and keywords.earliest_verb(sentence) is some(verb)
    and sentence.until("{keywords.verb_phrases(verb)}, i, we").has(creature_words)
}

// This is the loose test, for a sentence that has no verb, or whose verb is to shout.
pub fn could_be_question(sentence: Sentence) -> Bool {
  sentence.has_question_mark
    or sentence.has(keywords.verb_phrases(:ask))
    or sentence.has("question")
}

// Whether this word makes a question of what follows it, as "will" does of "it hide".
pub fn opens_question(word: Sentence, rest: Str) -> Bool {
  word.is_just(leading_auxiliaries) and Sentence(rest).find(subjects) == 0
}
