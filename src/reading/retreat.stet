// Says whether the campers are drawing back from a deed, or leaving, though they use its keywords.
import ../deeds { Deed }
import ./keywords { verb_phrases }
import ./sentence { Sentence }

// "Walk away" isn't a step closer, though "shine a light to scare it away" does shine one.
pub fn is_reversed(sentence: Sentence, deed: Deed) -> Bool {
  is_away = sentence.has("away") and not sentence.has("scare it, drive it, chase it, goes away")
  match deed {
    :approach => is_away or sentence.has("walk back, walk off, home")
    :look => is_away
    :shine => is_away or sentence.has("turn off, switch off, flashlight off, torch off")
    :stoke => sentence.has("off the fire, out of the fire")
    :din => is_leaving(sentence)
    :listen | :sing | :hide | :bank => false
  }
}

const campers = "i, we, lets, let us"
const asides = "all, together, please, just, now, then, again"

// "We all go away" is what the campers do, where a bare "Go away!" is shouted at the creature.
fn is_leaving(sentence: Sentence) -> Bool { says_campers_go(sentence.without(asides)) }

// Whether this word stands for the campers, and what follows it has them going away.
pub fn is_who_leaves(word: Sentence, rest: Str) -> Bool {
  if not word.is_just(campers) { return false }
  gist = Sentence(rest).without(asides)
  gist.find("go away") == 0 or says_campers_go(gist)
}

fn says_campers_go(gist: Sentence) -> Bool {
  gist.find(campers.split(',').map(subject => "{subject} go away").join(",")) is some(at)
    and gist.find(verb_phrases(:deed(:din))) is some(din_at)
    and at < din_at
}
