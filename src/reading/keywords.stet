// The words that each verb and scrap is known by, and which of them a sentence names.
import ./asking
import ../deeds { Deed }
import ./question_forms
import ../scraps { Scrap }
import ./sentence { Sentence }

// What a sentence can set out to do.
pub type Verb = deed(Deed) | throw | count | ask | shout | flee | mention_sleep

// The verb that's named earliest counts. Deeds win a tie, so that "feed the fire" isn't a throw.
pub const verbs: List<Verb> =
  Deed.all.map(deed => Verb.deed(deed)) + [:throw, :count, :ask, :shout, :flee, :mention_sleep]

pub table verb_phrases(verb: Verb) -> Text {
  :throw           => "throw, toss, fling, lob, chuck, hurl, flick, feed, give, offer, hold out"
  :count           => "count"
  :ask             => "{question_forms.asking_phrases}, {asking.greetings}, {asking.speaking}"
  :shout           => asking.shouting
  :flee            => "run, flee, leave, escape, go home"
  :mention_sleep   => "sleep, go to bed"
  :deed(:look)     => "look, peer, stare, watch, examine, inspect, squint"
  :deed(:listen)   => "listen, wait, sit, freeze, be quiet, keep still, stay still, "
    + "do nothing, say nothing, dont move, do not move"
  :deed(:sing)     => "sing, hum, whistle, song, lullaby, guitar"
  :deed(:din)      =>
    "bang, clap, din, scare, boo, shoo, go away, make noise, make a noise, make some noise"
  :deed(:hide)     => "hide, into the tent, in the tent, run into the tent"
  :deed(:approach) => "approach, closer, walk, toward, go to it, reach, touch, pet, pat, hug"
  :deed(:shine)    => "shine, flashlight, torch, lantern, turn on the light"
  :deed(:stoke)    => "stoke, feed the fire, feed fire, build, tend the fire, poke the fire, relight, "
    + "add wood, more wood, wood on, firewood, log"
  :deed(:bank)     => "bank, douse, smother, dim, extinguish, put out, put it out, fire out, fire down, fire die"
}

pub table scrap_phrases(scrap: Scrap) -> Text {
  :bacon       => asking.food_phrases(:meat)
  :marshmallow => asking.food_phrases(:sweets)
  :sock        => asking.food_phrases(:wool)
  :spoon       => asking.food_phrases(:tin)
  :ember       => asking.food_phrases(:embers)
  :crust       => "crust, bread, scrap, food, crumb, sandwich, leftover"
  :stone       => "stone, rock, pebble"
}

// A line can have half a million clauses, so those that can't have a verb aren't searched for one.
const verb_openers: Set<Text> =
  sentence.first_words("{verbs.map(verb_phrases).join(", ")}, {question_forms.leading_auxiliaries}")

pub fn verb_in(sentence: Sentence) -> Verb? {
  if not sentence.has_any_word(verb_openers) { return none }
  if question_forms.asks_about_creature(sentence) { :ask } else { earliest_verb(sentence) }
}

pub fn earliest_verb(sentence: Sentence) -> Verb? { sentence.first_named(verbs, verb_phrases) }

// It's named after the verb, or else before, as in "pick up a stone and throw it". It isn't what
// the campers aim at, or what they hold back.
pub fn scrap_in(sentence: Sentence) -> Scrap? {
  throws = verb_phrases(:throw)
  held_back = "no, not, but, except"
  thrown = sentence.starting_at(throws).until("and, at a, at an, at the, {held_back}")
  asking.thing_in(thrown, Scrap.all, scrap_phrases)
    else asking.thing_in(sentence.until("{throws}, {held_back}"), Scrap.all, scrap_phrases)
}
