// Bets on what the creature is: what they're worth, how they stand, and what's said of them.
import ./creature { Creature }
import ./friends
import ./traits { Trait }

// The friend is none if no names were given.
pub data Bet { friend: Text?, trait: Trait, worth: Size }

// A marshmallow for each choice that's left for the trait's part.
pub fn worth(trait: Trait, suspects: [Creature]) -> Size {
  trait.part().choices_left(suspects).size
}

pub type Standing = open | won | lost

// This isn't stored, since it follows from the creatures that still fit, harmless or not.
pub fn standing(trait: Trait, suspects: [Creature]) -> Standing {
  claim if not suspects.is_empty() {
    (result == :won) == (every beast in suspects { trait.is_true_of(beast) })
      and (result == :lost) == (every beast in suspects { not trait.is_true_of(beast) })
  }

  if not suspects.any(beast => trait.is_true_of(beast)) { return :lost }
  if suspects.all(beast => trait.is_true_of(beast)) { :won } else { :open }
}

// Says who did something, as in "Bo wins" or "You win".
fn Bet.subject(self, after_name: Str, after_you: Str) -> Text {
  if @friend is some(name) { "{name} {after_name}" } else { "You {after_you}" }
}

pub fn Bet.confirmation(self) -> Text {
  "{@subject("bets", "bet")} that {@trait.wording()}. That's worth {@worth} marshmallows."
}

pub fn Bet.reminder(self) -> Text {
  "{@subject("has", "have")} already bet that {@trait.wording()}."
}

// Returns the paragraph on the bets that were settled as the suspects narrowed, if there are any.
pub fn announcement(bets: [Bet], had: [Creature], left: [Creature]) -> Text? {
  claim never panics
  claim (result is none) == every bet in bets {
    standing(bet.trait, had) != :open or standing(bet.trait, left) == :open
  }

  lines = bets.filter(bet => standing(bet.trait, had) == :open).filter_map(bet => bet.news(left))
  if lines.is_empty() { none } else { lines.join("\n") }
}

fn Bet.news(self, suspects: [Creature]) -> Text? {
  match standing(@trait, suspects) {
    :open => none
    :won => "{@subject("wins", "win")} {@worth} marshmallows: {@trait.wording()}."
    :lost => "{@subject("loses", "lose")} the bet that {@trait.wording()}."
  }
}

pub fn listing(bets: [Bet], suspects: [Creature]) -> Text {
  "The bets:\n" + bets.map(bet => "  {bet.entry(suspects)}").join("\n")
}

fn Bet.entry(self, suspects: [Creature]) -> Text {
  state = standing(@trait, suspects).name
  "{@friend else "You"} bet that {@trait.wording()}, for {@worth}: {state}."
}

// Returns the paragraphs that follow the farewell, once this creature has settled every bet.
pub fn reckoning(bets: [Bet], beast: Creature, names: [Text]) -> List<Text> {
  if bets.is_empty() { return [] }
  [listing(bets, [beast]), totals(bets, beast, names)]
}

fn totals(bets: [Bet], beast: Creature, names: [Text]) -> Text {
  if names.is_empty() { return "Marshmallows won: {winnings(none, bets, beast)}." }

  // The sort is stable, so ties stay in the order of turns.
  ranked = friends.bettors(names).sorted_by(name => -winnings(name, bets, beast))
  "Marshmallows won: {ranked.map(name => "{name} {winnings(name, bets, beast)}").join(", ")}."
}

fn winnings(friend: Text?, bets: [Bet], beast: Creature) -> Int {
  // Each of the friend's own bets that's true pays its worth, once, and no other pays or costs.
  claim result == bets.sum(bet => {
    if bet.friend == friend and bet.trait.is_true_of(beast) { bet.worth } else { 0 }
  })

  bets
    .filter(bet => bet.friend == friend and standing(bet.trait, [beast]) == :won)
    .sum(bet => bet.worth)
}
