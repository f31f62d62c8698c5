// Cuts a line down to the clauses that say the first thing that it names.
import ./asking
import ./keywords { Verb }
import ./question_forms
import ./sentence { Sentence }

// A line is read as one thing, so this leaves out all that follows once a second thing is begun.
pub fn first_part(line: Str) -> Sentence {
  var part = Sentence(""), has_verb = false, is_settled = false
  for clause in sentence.clauses(without_interjection(line)) {
    verb = keywords.verb_in(clause)
    is_new = if verb is some(:ask) { is_settled } else { verb is not none and has_verb }
    if is_new or (has_verb and clause.find("then") == 0) { break }

    part.append(clause)
    if verb is some(named) {
      has_verb = true
      is_settled = is_settled or not may_lead_into_question(clause, named)
    }
  }

  part
}

// "Hello, are you hungry?" and "shout, who's there?" are one question each.
fn may_lead_into_question(clause: Sentence, verb: Verb) -> Bool {
  if verb is not :ask | :shout { return false }
  has_topic =
    clause.has(question_forms.start_markers) and asking.question_in(clause) != :open(:other)
  clause.has(asking.greetings) or not (has_topic or clause.has_question_mark)
}

// "Wait, throw the bacon" doesn't mean to wait, but "wait, then throw the bacon" does.
fn without_interjection(line: Str) -> Str {
  (first, some(rest)) = line.cut(',') else return line
  is_followed = not rest.is_blank() and Sentence(rest).find("and, then") != 0
  if Sentence(first).is_just("wait, look, listen, hey, no, oh no") and is_followed {
    rest
  } else {
    line
  }
}
