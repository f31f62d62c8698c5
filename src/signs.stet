// What the campers see and hear, and what really lay behind it.

pub type Dread = calm | eerie | dire

// Something that's noticed in the dark. Several very different creatures can cause the same one.
pub data Omen { dread: Dread, text: Text }

// All that the campers are told of a reaction before dawn.
pub type Sign = omen(Omen) | eyes(Int) | knocks(is_yes: Bool, Dread)

// All but the sign is kept back until dawn.
pub data Reaction { sign: Sign, reason: Text, was_fed: Bool = false, was_scared: Bool = false }

// Marks a reaction whose reason says that the creature ate what was thrown.
pub fn Reaction.fed(take self) -> Reaction { Reaction { ..self, was_fed: true } }

// Marks a reaction whose reason says that the campers set off the creature's fear.
pub fn Reaction.scared(take self) -> Reaction { Reaction { ..self, was_scared: true } }

pub fn calm(text: Str) -> Omen { Omen { dread: :calm, text } }
pub fn eerie(text: Str) -> Omen { Omen { dread: :eerie, text } }
pub fn dire(text: Str) -> Omen { Omen { dread: :dire, text } }

pub fn Omen.because(self, reason: Str) -> Reaction { Reaction { sign: :omen(self), reason } }

pub fn Sign.is_yes(self) -> Bool { self is :knocks(true, _) }

pub fn Sign.dread(self) -> Dread {
  match self {
    :omen(omen) => omen.dread
    // If one count were worse than the others, every night that began with a count would get it.
    :eyes(_) => :eerie
    :knocks(_, dread) => dread
  }
}

pub fn Sign.text(self) -> Text {
  match self {
    :omen(omen) => omen.text
    :eyes(count) => "You count {count} eyes. You count again, to be sure: {count}."
    :knocks(true, :calm) => "One quick, eager knock. Yes."
    :knocks(true, _) => "One knock, slow and heavy. Yes."
    :knocks(false, :calm) => "A knock, and hurriedly another. No."
    :knocks(false, _) => "A knock. A long, long wait. Another. No."
  }
}
