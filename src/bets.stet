// Bets on what the creature is: what they're worth, how they stand, and what's said of them.
import ./creature { Creature }
import ./traits { Trait }

// The friend is none if no names were given.
pub data Bet { friend: Text?, trait: Trait, worth: Size }

// How many choices are left for the part that the trait belongs to.
pub fn worth(trait: Trait, suspects: [Creature]) -> Size {
  Set.of(suspects.map(beast => trait.part().of(beast))).size
}

// Says who did something, as in "Bo wins" or "You win".
fn Bet.subject(self, after_name: Str, after_you: Str) -> Text {
  if @friend is some(name) { "{name} {after_name}" } else { "You {after_you}" }
}

pub fn Bet.confirmation(self) -> Text {
  "{@subject("bets", "bet")} that {@trait.wording()}. That's worth {@worth} marshmallows."
}

pub fn Bet.reminder(self) -> Text {
  "{@subject("has", "have")} already bet that {@trait.wording()}."
}
