import unicode
import ./asking
import ../creature { Fear }
import ../testing/samples { all_actions, all_questions, line_for }

// Answering an offer.

fn after_offer(line: Str) -> Command {
  var listener = Listener.new()
  expect listener.hear("build a trap", []) == :offer(:deed(:stoke))
  listener.hear(line, [])
}

test "yes and no answer an offer, in any case" {
  expect after_offer(each("yes", "y", "YES", "Y", " Yes! ")) == :act(:deed(:stoke))
  expect after_offer(each("no", "n", "NO", "N", "No.")) == :unclear(:negative)
}

test "any other line drops the offer, and is read afresh" {
  line =
    each("think", "help", "", "quit", "sleep", "sing", "yes please", "yeah", "no, hide!", "yes?")
  var listener = Listener.new(), fresh = Listener.new()
  _ = listener.hear("build a trap", [])
  expect listener.hear(line, []) == fresh.hear(line, [])
  expect listener.hear("yes", []) == fresh.hear("yes", [])
}

test "a bet drops an offer, even if it's refused" {
  var listener = Listener.new()
  _ = listener.hear("build a trap", [])
  _ = listener.hear(each("I bet it hops", "bet"), [])
  expect listener.hear("yes", []) == :unclear(:unknown)
}

test "with no offer, yes and no aren't understood" {
  var listener = Listener.new()
  expect listener.hear(each("yes", "y", "no", "n"), []) == :unclear(:unknown)
}

// Which questions are offered. Whether a line is plain is tested in plain.tests.

// Ways to ask how it feels about a thing, and whether a yes would mean that it fears that thing.
const feelings = [
  ("Are you afraid of", true),
  ("Is it scared of", true),
  ("Do you fear", true),
  ("Do you hate", true),
  ("Do you mind", true),
  ("Do you like", false),
  ("Does it like", false),
  ("Would you like", false),
  ("ask if it likes", false),
  ("Do you want", false),
  ("Do you love", false),
  ("Don't you mind", false),
  ("Are you not afraid of", false),
]

test "a question of fear is asked at once only if a yes would mean what the campers think" {
  (feeling, means_fear) = each(feelings)
  for fear in Fear.all {
    for thing in asking.fear_phrases(fear).split(',') {
      command = read("{feeling} {thing}?", [])
      if command is :act(action) {
        expect means_fear and action == :ask(:whether(:fears(fear)))
      } else {
        expect command is :offer(_)
      }
    }
  }
}

test "any question is offered when I or we is the second word, whoever is playing" {
  question = each(all_questions())
  opener = each("Can", "Will", "do", "Are", "ok", "Please,")
  for campers in ["I", "we"] {
    line = "{opener} {campers} ask, {question.wording()}"
    expect read(line, []) == :offer(:ask(question))
    expect read(line, ["Can", "Will", "I", "We"]) == :offer(:ask(question))

    // A friend's name may be the first word, or come before it. "Hi" is also a word of any
    // question.
    for name in ["Ann", "Hi", "Mary Pat", "小明"] {
      expect read("{name}, {line}", [copy name]) == :offer(:ask(question))
      expect read("{name}, {campers} ask, {question.wording()}", [copy name])
        == :offer(:ask(question))
    }
  }
}

test "I or we doesn't hold up a deed, nor a question in which it isn't the second word" {
  expect read(each("ok we sing", "Ann, I sing"), ["Ann"]) == :act(:deed(:sing))
  expect read(each("I ask if you hop", "we ask, do you hop?"), [])
    == :act(:ask(:whether(:moves(:hops))))
  expect read("Ann, are you bigger than I am?", ["Ann"]) == :act(:ask(:whether(:is_big)))
}

// Lines that begin with a friend's name.

test "friends are named as they act, whoever's turn it is" {
  names: List<Text> = ["Pat", "Bo"]
  expect read(each("Pat throws the bacon", "pat: throw bacon", "Bo, bacon!"), names)
    == :act(:throw(:bacon))
  expect read(each("Pat goes closer", "Bo pats it"), names) == :act(:deed(:approach))
  expect read("Pat tends the fire", names) == :act(:deed(:stoke))
  expect read("Bo banks it down", names) == :act(:deed(:bank))
  expect read("Pat builds a trap", names) == :offer(:deed(:stoke))
  expect read("Bo can you fly?", names) == :offer(:ask(:open(:other)))
}

test "a name is only passed over as a whole word, at the start, and before an action" {
  line = each("pat it", "Pat dances", "Bob hides", "Bo's hiding", "boo", "hide Bo", "Bo quit", "Bo")
  expect read(line, ["Pat", "Bo"]) == read(line, [])
}

test "no friend's name spoils a line that begins with that word" {
  action = each(all_actions())
  line = line_for(action)
  expect read(line, [copy line.cut(' ').0]) == :act(action)
}

test "a question about the creature is read the same, whoever is playing" {
  opener = each("Will", " CAN ", "Did")
  subject = each("it", "you", "they", "the creature", "the eyes", "that thing")
  for ending in all_actions().map(line_for)
      + ["get closer", "go away", "sleep", "bet it hops", ""] {
    for mark in ["", "?"] {
      line = "{opener} {subject} {ending}{mark}"
      expect read(line, ["Ann", "Will", "can", " Did "]) == read(line, [])
    }
  }
}

test "a friend whose name could begin a question can still be spoken to" {
  names: List<Text> = ["Will", "Can", "Can He"]
  name = each(names)
  expect read(each("{name} hides", "{name}, hide"), names) == :act(:deed(:hide))
  expect read(each("{name}, you hide", "{name} - you hide"), names) == :offer(:deed(:hide))
  expect read("{name} bets it hops", names) == :bet(name, :gait(:hops))
}

test "any line can be read, whatever the friends are called" (name: Text, rest: Text) {
  _ = read(name + rest, [name])
}

// Bets, and whose they are.

test "a bet is never an action, whoever makes it" {
  line = each("bet ", "Pat bets ", "bo: I bet ", "Bet ") + line_for(each(all_actions()))
  expect read(line, ["Pat", "Bo", "Bet"]) is :bet(_, _) | :unclear(:no_trait)
}

test "a bet has the name of the friend that it begins with" {
  names: List<Text> = ["Mary", "Mary Bet", "Bet", "Zoë", "小明"]
  name = each(names)
  lead = each("{name} bets", " {unicode.upper(name)}, I bet", "{name} - we bet", "{name}: bet")
  expect read("{lead} it hops", names) == :bet(name, :gait(:hops))
  expect read("Mary bet it hops", names) == :bet("Mary", :gait(:hops))
  expect read(each("bet it hops", "I bet it hops"), names) == :bet(none, :gait(:hops))
}

test "a stranger's name doesn't begin a bet" {
  expect read(each("Bob bets it hops", "小明 bets it hops"), ["Bo"]) == :unclear(:unknown)
}
