// Hears each line in turn, and asks before an hour is spent on a guess.
import ./betting
import ./naming { NamedLine }
import ./parser { Meaning }
import ./plain
import ./replies { Puzzle }
import ./sentence { Sentence }
import ./sleep
import ../traits { Trait }
import ../trials { Action }

// Only `act` takes an hour. An `offer` is an action that the listener isn't sure of.
pub type Command =
  | act(Action)
  | offer(Action)
  | bet(named: Text?, trait: Trait)  // It has the name of any friend that the line began with.
  | think
  | help
  | sleep
  | quit
  | unclear(Puzzle)

pub type Listener { pub readonly offer: Action? = none }  // What the latest line was taken to mean.

pub fn Listener.new() -> Listener {
  claim result.offer is none

  Listener {}
}

pub fn Listener.hear(edit self, line: Str, names: [Text]) -> Command {
  // An offer stands for just the next line.
  claim @offer == if result is :offer(action) { some(action) } else { none }

  // Yes takes the action that was offered, and no takes none. Any other line is read afresh.
  claim result == match (old @offer, answer_in(line)) {
    (some(action), some(:yes)) => Command.act(action)
    (some(_), some(:no)) => Command.unclear(:negative)
    else => read(line, names)
  }

  // However a line is read, and whoever is playing, it brings sleep only if it asks for just that.
  claim if result == :sleep { sleep.is_asked_for(line) }

  if @offer.take() is some(action) and answer_in(line) is some(answer) {
    return if answer == :yes { :act(action) } else { :unclear(:negative) }
  }

  command = read(line, names)
  if command is :offer(action) { @offer = action }
  command
}

type Answer = yes | no

fn answer_in(line: Str) -> Answer? {
  match line.trim().trim_chars(ascii_set(".!")).lower_ascii() {
    "yes" | "y" => :yes
    "no" | "n" => :no
    else => none
  }
}

// Reads a line that isn't the answer to an offer.
fn read(line: Str, names: [Text]) -> Command {
  claim (result == :sleep) == sleep.is_asked_for(line)

  if sleep.is_asked_for(line) { return :sleep }

  cuts = naming.cuts(line, names)
  read_bet(line, cuts) else command_for(best_reading(line, cuts), line, cuts)
}

// Returns none if the line isn't a bet.
fn read_bet(line: Str, cuts: [NamedLine]) -> Command? {
  for cut in cuts {
    if betting.terms_in(cut.rest) is some(terms) { return bet_on(terms, cut.name) }
  }

  bet_on(try betting.terms_in(line), none)
}

fn bet_on(terms: Str, named: Text?) -> Command {
  if betting.trait_in(terms) is some(trait) { :bet(named, trait) } else { :unclear(:no_trait) }
}

// What some words mean, and whether that's an action which accounts for all of them.
data Reading { meaning: Meaning, is_plain: Bool }

fn Reading.new(words: Str) -> Reading {
  claim result.is_plain == (result.meaning is :act(action) and plain.is_plain(words, action))

  meaning = parser.parse(words)
  Reading { meaning, is_plain: meaning is :act(action) and plain.is_plain(words, action) }
}

fn Reading.is_plain_question(self) -> Bool { @is_plain and @meaning is :act(:ask(_)) }

// A friend's name is passed over if the rest is an action. Otherwise the whole line is read.
fn best_reading(line: Str, cuts: [NamedLine]) -> Reading {
  for cut in cuts {
    reading = Reading(cut.rest)
    if reading.meaning is not :act(_) { continue }

    // Almost any rest with a question mark is an action, so a plain question keeps its first word.
    if reading.is_plain or not Reading(line).is_plain_question() { return reading }
  }

  Reading(line)
}

// This is the only place where an action becomes an offer. It does so if it isn't plain, or if it's
// a question that may be about the campers.
fn command_for(reading: Reading, line: Str, cuts: [NamedLine]) -> Command {
  claim if result is :act(action) { reading.meaning == :act(action) and reading.is_plain }

  match reading.meaning {
    :act(action) if not reading.is_plain => :offer(action)
    :act(:ask(question)) if may_be_about_campers(line, cuts) => :offer(:ask(question))
    :act(action) => :act(action)
    :think => :think
    :help => :help
    :quit => :quit
    :unclear(puzzle) => :unclear(puzzle)
  }
}

// Whether the second word is "I" or "we". A friend's name may be the first word or come before it,
// as in "Will we eat the sweets?" and "Will, can we eat the sweets?".
fn may_be_about_campers(line: Str, cuts: [NamedLine]) -> Bool {
  Sentence(line).word(1) is some("i" | "we") or cuts.any(cut => {
    rest = Sentence(cut.rest)
    [0, 1].any(at => rest.word(at) is some("i" | "we"))
  })
}

pub fn offer_text(action: Action) -> Text {
  claim result.contains(action.recap())

  "The storyteller heard: {action.recap()}\nType yes if that's right, or say what you do instead."
}
