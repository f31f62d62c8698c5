// Works out what the campers mean by a line, from its keywords. It knows nothing of friends, bets
// or offers, and no keyword is enough to bring sleep. Those are all up to the listener.
import ./asking
import ./deeds { Deed }
import ./keywords { Verb, verb_phrases }
import ./question_forms { asks_about_creature, could_be_question }
import ./replies { Puzzle }
import ./scraps { Scrap }
import ./sentence { Sentence, clauses }
import ./trials { Action }

pub type Meaning = act(Action) | think | help | quit | unclear(Puzzle)

pub fn parse(line: Str) -> Meaning {
  sentence = first_part(without_interjection(line))
  if wants_help(sentence) { return :help }
  if sentence.is_just("think, clues, recap, remember") { return :think }
  if sentence.is_just("quit, q, exit") { return :quit }
  if sentence.is_just("dawn, wait for dawn, wait until dawn") { return :unclear(:no_sleep) }

  scrap = keywords.scrap_in(sentence)
  verb = keywords.verb_in(sentence) else {
    // A bare "bacon" answers "Throw which?".
    if scrap is some(named) and sentence.is_about(keywords.scrap_phrases(named)) {
      return :act(:throw(named))
    }

    return if could_be_question(sentence) { ask(sentence) } else { :unclear(:unknown) }
  }

  if is_negated(sentence, verb) and not asks_about_creature(sentence) { return :unclear(:negative) }
  match verb {
    :deed(deed) if is_reversed(sentence, deed) =>
      :unclear(if deed is :approach | :din { :no_escape } else { :negative })
    :deed(:bank) if not is_about_fire(sentence) => put_out_as_bait(sentence, scrap)
    :deed(deed) => :act(:deed(deed))
    :throw if is_thrown_on_fire(sentence) => throw_on_fire(sentence, scrap)
    :throw => if scrap is some(named) { :act(:throw(named)) } else { :unclear(:no_scrap) }
    :count => :act(:count_eyes)
    :ask => ask(sentence)
    :shout if could_be_question(sentence) => ask(sentence)
    :shout => :act(:deed(:din))
    :flee => :unclear(:no_escape)
    :mention_sleep => :unclear(:no_sleep)
  }
}

// "Walk away" isn't a step closer, though "shine a light to scare it away" does shine one.
fn is_reversed(sentence: Sentence, deed: Deed) -> Bool {
  is_away = sentence.has("away") and not sentence.has("scare it, drive it, chase it, goes away")
  match deed {
    :approach => is_away or sentence.has("walk back, walk off, home")
    :look => is_away
    :shine => is_away or sentence.has("turn off, switch off, flashlight off, torch off")
    :stoke => sentence.has("off the fire, out of the fire")
    :din => is_leaving(sentence)
    :listen | :sing | :hide | :bank => false
  }
}

const campers = "i, we, lets, let us"
const asides = "all, together, please, just, now, then, again"

// "We all go away" is what the campers do, where a bare "Go away!" is shouted at the creature.
fn is_leaving(sentence: Sentence) -> Bool { says_campers_go(sentence.without(asides)) }

// Whether this word stands for the campers, and what follows it has them going away.
pub fn is_who_leaves(word: Sentence, rest: Str) -> Bool {
  if not word.is_just(campers) { return false }
  gist = Sentence(rest).without(asides)
  gist.find("go away") == 0 or says_campers_go(gist)
}

fn says_campers_go(gist: Sentence) -> Bool {
  gist.find(campers.split(',').map(subject => "{subject} go away").join(",")) is some(at)
    and gist.find(verb_phrases(:deed(:din))) is some(din_at)
    and at < din_at
}

pub const fire_words = "fire, campfire, flame"

// Other things can be dimmed or put out too.
fn is_about_fire(sentence: Sentence) -> Bool {
  sentence.has("{fire_words}, ember, coal, water, bank it down")
    or sentence.without("it, and").is_just(verb_phrases(:deed(:bank)))
}

fn put_out_as_bait(sentence: Sentence, scrap: Scrap?) -> Meaning {
  if scrap is some(named) and sentence.has("put out") { return :act(:throw(named)) }
  :unclear(:unknown)
}

pub fn is_thrown_on_fire(sentence: Sentence) -> Bool {
  aim = sentence.starting_at(verb_phrases(:throw)).without("the, our")
  fire_words.split(',').any(fire => aim.has("on {fire}, onto {fire}, in {fire}, into {fire}"))
}

fn throw_on_fire(sentence: Sentence, scrap: Scrap?) -> Meaning {
  if sentence.has("water, sand, dirt, earth") { return :act(:deed(:bank)) }
  if scrap is none | some(:ember) { :act(:deed(:stoke)) } else { :unclear(:unknown) }
}

// A line does one thing, so this leaves out all that follows once a second thing is begun.
fn first_part(line: Str) -> Sentence {
  var part = Sentence(""), has_verb = false, is_settled = false
  for clause in clauses(line) {
    verb = keywords.verb_in(clause)
    is_new = if verb is some(:ask) { is_settled } else { verb is not none and has_verb }
    if is_new or (has_verb and clause.find("then") == 0) { break }

    part.append(clause)
    if verb is some(named) {
      has_verb = true
      is_settled = is_settled or not may_lead_into_question(clause, named)
    }
  }

  part
}

// "Hello, are you hungry?" and "shout, who's there?" are one question each.
fn may_lead_into_question(clause: Sentence, verb: Verb) -> Bool {
  if verb is not :ask | :shout { return false }
  has_topic =
    clause.has(question_forms.start_markers) and asking.question_in(clause) != :open(:other)
  clause.has(asking.greetings) or not (has_topic or clause.has_question_mark)
}

// "Wait, throw the bacon" doesn't mean to wait, but "wait, then throw the bacon" does.
fn without_interjection(line: Str) -> Str {
  (first, some(rest)) = line.cut(',') else return line
  is_followed = not rest.is_blank() and Sentence(rest).find("and, then") != 0
  if Sentence(first).is_just("wait, look, listen, hey, no, oh no") and is_followed {
    rest
  } else {
    line
  }
}

// A question about what the campers can do is meant for the storyteller, and not for the creature.
fn wants_help(sentence: Sentence) -> Bool {
  sentence.is_empty()
    or sentence.is_just("help, h, help me, commands, hint, inventory, what now")
    or (sentence.find("what, how") == 0
      and sentence.has("can i, can we, should i, should we, do i, do we"))
}

fn ask(sentence: Sentence) -> Meaning {
  if asking.is_about_eyes(sentence) { return :act(:count_eyes) }
  unfinished = "ask, ask it, ask the eyes, ask a question, ask it a question, shout a question"
  if sentence.is_just(unfinished) { return :unclear(:no_question) }

  :act(:ask(asking.question_in(sentence)))
}

fn is_negated(sentence: Sentence, verb: Verb) -> Bool {
  sentence.find(refusals) is some(at)
    and sentence.find(verb_phrases(verb)) is some(verb_at)
    and at < verb_at
}

const refusals =
  "no, not, never, nobody, stop, refuse, dont, wont, cant, cannot, shant, shouldnt, mustnt, "
    + "wouldnt, couldnt, darent, neednt"
