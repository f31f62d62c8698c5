// Says whether a line is plain enough to be acted on without asking first.
import ./asking
import ./keywords
import ../deeds { Deed }
import ../questions { Question, Topic }
import ./sentence { Sentence }
import ./tending
import ../trials { Action }

// Whether each word of the line belongs to the action that it was read as, or is filler.
pub fn is_plain(line: Str, action: Action) -> Bool {
  if sentence.has_foreign_word(line) { return false }
  typed = Sentence(line)

  // Any remark at all is read as this question, so only its own words can vouch for it.
  if action == :ask(:open(:other)) { return typed.is_just(asking.topic_phrases(:other)) }

  var phrases = "{filler}, {action_phrases(action)}"
  if action is :deed(:stoke | :bank) and tending.is_thrown_on_fire(typed) {
    phrases += ", {throwing()}"
  }

  typed.has_only(phrases)
}

const filler = "i, we, all, lets, let us, the, a, an, some, it, its, them, my, our, "
  + "to, at, and, then, please, just, now, again, ok, okay"

// The keywords that an action is known by, and the words that go with them. A word that could
// mislead by itself is given in a phrase, so that "hide in the tent" is plain and "hide the tent"
// isn't.
fn action_phrases(action: Action) -> Text {
  match action {
    :count_eyes => "count, eye, how many, ask, do you have, does it have, it has, are there, your"
    :throw(scrap) => "{throwing()}, {keywords.scrap_phrases(scrap)}, {aims}, "
      + "put out, pick up, scrap of, piece, bit, of"
    :ask(question) => "{addressing}, {question_phrases(question)}"
    :deed(deed) => "{keywords.verb_phrases(:deed(deed))}, {companions(deed)}"
    :overhear(_) => panic("a noise can't be typed")
  }
}

fn throwing() -> Text { keywords.verb_phrases(:throw) }

const aims = "the eye, its eye, the creature, the thing, toward, towards, into the dark"
const onto_fire = "{tending.fire_words}, the ember, the coal, put, on, onto, in, into"

table companions(deed: Deed) -> Text {
  :look or :listen => aims
  :sing            => "{aims}, tune, play"
  :din             => "{aims}, {asking.shouting}, pan, pot, kettle, together, it away"
  :hide            => "go, goes, get, crawl, from it"
  :approach        => "{aims}, go, goes, move, step, get, creep, up to"
  :shine           => "{aims}, light, use, aim, point, turn on, switch on, on"
  :stoke           => "{onto_fire}, wood, ember, coal, add, more, up"
  :bank            => "{onto_fire}, water on, with water, sand, dirt, earth, let, down"
}

// The words that can go with any question.
const addressing = "{asking.speaking}, {asking.shouting}, {asking.greetings}, {aims}, "
  + "you, your, they, if, whether"

// How a question may be put, so that "Are you a sock?" doesn't pass for "Do you eat socks?", nor
// "Do you like the dark?" for "Are you afraid of the dark?".
const being = "are, is"
const doing = "do, does, can, will, would"

table question_phrases(question: Question) -> Text {
  :whether(:is_big)         => "{being}, {asking.big_words}, than i am, than me, than us"
  :whether(:is_small)       => "{being}, {asking.small_words}, than i am, than me, than us"
  :whether(:eats(appetite)) => "{doing}, {asking.food_phrases(appetite)}, eat, like, want"
  :whether(:moves(gait))    => "{doing}, {being}, {asking.gait_phrases(gait)}"
  :whether(:fears(fear))    => "{doing}, {being}, {asking.fear_phrases(fear)}, "
    + "{asking.topic_phrases(:fright)}, of, being, mind"
  :open(topic)              => "{doing}, {being}, {asking.topic_phrases(topic)}, " + topic_companions(topic)
}

table topic_companions(topic: Topic) -> Str {
  :name    => "what, whats, there, goes there, out there, that"
  :purpose => "what, here, from us"
  :harm    => "going to, us, me"
  :hunger  => "what"
  :fright  => "what, of"
  :company => "there, how many"
  :other   => ""
}
