// Tells what's meant for the fire from what's meant for the creature, where they share a verb.
import ./keywords { verb_phrases }
import ../scraps { Scrap }
import ./sentence { Sentence }
import ../trials { Action }

pub const fire_words = "fire, campfire, flame"

// Other things can be dimmed or put out too.
pub fn is_about_fire(sentence: Sentence) -> Bool {
  sentence.has("{fire_words}, ember, coal, water, bank it down")
    or sentence.without("it, and").is_just(verb_phrases(:deed(:bank)))
}

// "Put out some bacon" is a throw. Returns none if it's no scrap that's put out.
pub fn put_out_as_bait(sentence: Sentence, scrap: Scrap?) -> Action? {
  if scrap is some(named) and sentence.has("put out") { :throw(named) } else { none }
}

pub fn is_thrown_on_fire(sentence: Sentence) -> Bool {
  aim = sentence.starting_at(verb_phrases(:throw)).without("the, our")
  fire_words.split(',').any(fire => aim.has("on {fire}, onto {fire}, in {fire}, into {fire}"))
}

// Returns none for a scrap that would neither feed the fire nor bank it.
pub fn throw_on_fire(sentence: Sentence, scrap: Scrap?) -> Action? {
  if sentence.has("water, sand, dirt, earth") { return :deed(:bank) }
  if scrap is none | some(:ember) { :deed(:stoke) } else { none }
}
