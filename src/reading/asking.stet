// Works out which question the campers mean to ask.
import ../creature { Appetite, Fear, Gait }
import ./question_forms { start_markers }
import ../questions { Question, Topic }
import ./sentence { Sentence }

pub table food_phrases(appetite: Appetite) -> Text {
  :meat   => "bacon, meat, rasher, sausage, hot dog, hotdog, ham, jerky, bone, steak, burger"
  :sweets => "marshmallow, sweet, candy, chocolate, sugar, honey, cookie, biscuit, smore"
  :wool   => "sock, wool"
  :tin    => "spoon, tin, metal, cutlery, shiny"
  :embers => "ember, coal, cinder, brand, burning"
}

// A vague word counts only if nothing else is named, so that a shiny stone isn't a spoon.
pub fn thing_in<T: Copy>(sentence: Sentence, things: [T], phrases: fn(T) -> Text) -> T? {
  vague = "scrap, food, crumb, leftover, sweet, wool, tin, metal, shiny, burning"
  sentence.without(vague).first_named(things, phrases) else sentence.first_named(things, phrases)
}

pub table gait_phrases(gait: Gait) -> Text {
  :prowls   => "prowl, prowling, walk, stalk, paw, leg"
  :hops     => "hop, hopping, jump, leap, bounce"
  :slithers => "slither, slithering, crawl, slide"
  :climbs   => "climb, climbing, in a tree, in the tree, up a tree"
}

pub table fear_phrases(fear: Fear) -> Text {
  :fire     => "fire, flame, campfire"
  :noise    => "noise, loud, shouting, bang"
  :dark     => "dark, darkness, night"
  :solitude => "alone, lonely, loneliness, solitude"
}

pub table topic_phrases(topic: Topic) -> Text {
  :name    => "who, whos, name, what are you, what is it, what it is, anyone, anybody, "
    + "what is that, whats that, whats there, are you a, are you an"
  :purpose => "want, why, need, doing"
  :harm    => "hurt, harm, harmless, kill, bite, attack, dangerous, friendly, friend, safe, "
    + "eat us, eat me, eat people, eat human, eat camper"
  :hunger  => "hungry, eat, food, starving"
  :fright  => "afraid, scared, scare, fear, frightened, frighten, hate, lonely"
  :company => "alone, others, more of you, many of you, many are"
  :other   => "did you hear me"
}

pub const big_words = "big, bigger, large, larger, huge, tall, giant, size"
pub const small_words = "small, smaller, little, tiny"

// In "shout into the dark, are you afraid of fire?", the dark is no part of the question.
fn words_spoken(sentence: Sentence) -> Sentence {
  if sentence.until(start_markers).has("{speaking}, {shouting}") {
    sentence.starting_at(start_markers)
  } else {
    sentence
  }
}

// "The eyes" is also the story's name for the creature, as in "What do the eyes want?".
pub fn is_about_eyes(sentence: Sentence) -> Bool {
  spoken = words_spoken(sentence)
  if not spoken.has("the eye") { return spoken.has("eye") }
  spoken.has(start_markers) and question_in(sentence) == :open(:other)
}

// The order matters: "will you eat us" is about harm, and "afraid of being alone" about a fear.
pub fn question_in(typed: Sentence) -> Question {
  sentence = words_spoken(typed)
  fear = sentence.first_named(Fear.all, fear_phrases)
  if sentence.has(topic_phrases(:fright)) {
    return if fear is some(named) { :whether(:fears(named)) } else { :open(:fright) }
  }

  if sentence.has(topic_phrases(:harm)) { return :open(:harm) }
  if thing_in(sentence, Appetite.all, food_phrases) is some(appetite) {
    return :whether(:eats(appetite))
  }

  if sentence.first_named(Gait.all, gait_phrases) is some(gait) { return :whether(:moves(gait)) }
  if sentence.has(big_words) { return :whether(:is_big) }
  if sentence.has(small_words) { return :whether(:is_small) }
  if sentence.has(topic_phrases(:hunger)) { return :open(:hunger) }
  if sentence.has(topic_phrases(:company)) { return :open(:company) }
  if fear is some(named) and sentence.has("like, mind") { return :whether(:fears(named)) }
  if sentence.has(topic_phrases(:purpose)) { return :open(:purpose) }
  if sentence.has(topic_phrases(:name)) or typed.has(greetings) { return :open(:name) }

  :open(:other)
}

pub const greetings = "hello, hi, hey, hullo, greet, good evening"
pub const speaking = "ask, say, talk, speak, whisper, call, tell"
pub const shouting = "shout, yell, holler, scream, roar"
