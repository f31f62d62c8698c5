// Works out what the campers mean by a line, from its keywords. It knows nothing of friends, bets
// or offers, and no keyword is enough to bring sleep. Those are all up to the listener.
import ./asking
import ./clauses
import ./keywords { Verb, verb_phrases }
import ./question_forms { asks_about_creature, could_be_question }
import ./replies { Puzzle }
import ./retreat
import ./sentence { Sentence }
import ./tending
import ../trials { Action }

pub type Meaning = act(Action) | think | help | quit | unclear(Puzzle)

pub fn parse(line: Str) -> Meaning {
  sentence = clauses.first_part(line)
  if wants_help(sentence) { return :help }
  if sentence.is_just("think, clues, recap, remember") { return :think }
  if sentence.is_just("quit, q, exit") { return :quit }
  if sentence.is_just("dawn, wait for dawn, wait until dawn") { return :unclear(:no_sleep) }

  scrap = keywords.scrap_in(sentence)
  verb = keywords.verb_in(sentence) else {
    // A bare "bacon" answers "Throw which?".
    if scrap is some(named) and sentence.is_nothing_but(keywords.scrap_phrases(named)) {
      return :act(:throw(named))
    }

    return if could_be_question(sentence) { ask(sentence) } else { :unclear(:unknown) }
  }

  if is_negated(sentence, verb) and not asks_about_creature(sentence) { return :unclear(:negative) }
  match verb {
    :deed(deed) if retreat.is_reversed(sentence, deed) =>
      :unclear(if deed is :approach | :din { :no_escape } else { :negative })
    :deed(:bank) if not tending.is_about_fire(sentence) =>
      act_or_unknown(tending.put_out_as_bait(sentence, scrap))
    :deed(deed) => :act(:deed(deed))
    :throw if tending.is_thrown_on_fire(sentence) =>
      act_or_unknown(tending.throw_on_fire(sentence, scrap))
    :throw => if scrap is some(named) { :act(:throw(named)) } else { :unclear(:no_scrap) }
    :count => :act(:count_eyes)
    :ask => ask(sentence)
    :shout if could_be_question(sentence) => ask(sentence)
    :shout => :act(:deed(:din))
    :flee => :unclear(:no_escape)
    :mention_sleep => :unclear(:no_sleep)
  }
}

fn act_or_unknown(action: Action?) -> Meaning {
  if action is some(known) { :act(known) } else { :unclear(:unknown) }
}

// A question about what the campers can do is meant for the storyteller, and not for the creature.
fn wants_help(sentence: Sentence) -> Bool {
  sentence.is_empty()
    or sentence.is_just("help, h, help me, commands, hint, inventory, what now")
    or (sentence.find("what, how") == 0
      and sentence.has("can i, can we, should i, should we, do i, do we"))
}

fn ask(sentence: Sentence) -> Meaning {
  if asking.is_about_eyes(sentence) { return :act(:count_eyes) }
  unfinished = "ask, ask it, ask the eyes, ask a question, ask it a question, shout a question"
  if sentence.is_just(unfinished) { return :unclear(:no_question) }

  :act(:ask(asking.question_in(sentence)))
}

fn is_negated(sentence: Sentence, verb: Verb) -> Bool {
  sentence.find(refusals) is some(at)
    and sentence.find(verb_phrases(verb)) is some(verb_at)
    and at < verb_at
}

const refusals =
  "no, not, never, nobody, stop, refuse, dont, wont, cant, cannot, shant, shouldnt, mustnt, "
    + "wouldnt, couldnt, darent, neednt"
