// The things that think lists about a creature, and that can be bet on.
import ./creature { Appetite, Bulk, Creature, Eyes, Fear, Gait }

pub type Trait = bulk(Bulk) | eyes(Eyes) | gait(Gait) | appetite(Appetite) | fear(Fear)

// A creature has just one trait for each of its parts.
pub type Part = bulk | eyes | gait | appetite | fear

pub const all: List<Trait> = Bulk.all.map(bulk => Trait.bulk(bulk))
  + Eyes.all.map(eyes => Trait.eyes(eyes))
  + Gait.all.map(gait => Trait.gait(gait))
  + Appetite.all.map(appetite => Trait.appetite(appetite))
  + Fear.all.map(fear => Trait.fear(fear))

pub table Trait.part(self) -> Part {
  :bulk(_)     => :bulk
  :eyes(_)     => :eyes
  :gait(_)     => :gait
  :appetite(_) => :appetite
  :fear(_)     => :fear
}

pub fn Part.of(self, beast: Creature) -> Trait {
  claim result.part() == self

  match self {
    :bulk => :bulk(beast.bulk)
    :eyes => :eyes(beast.eyes)
    :gait => :gait(beast.gait)
    :appetite => :appetite(beast.appetite)
    :fear => :fear(beast.fear)
  }
}

pub fn Trait.is_true_of(self, beast: Creature) -> Bool {
  claim result == match self {
    :bulk(bulk) => beast.bulk == bulk
    :eyes(eyes) => beast.eyes == eyes
    :gait(gait) => beast.gait == gait
    :appetite(appetite) => beast.appetite == appetite
    :fear(fear) => beast.fear == fear
  }

  @part().of(beast) == self
}

// The choices that think lists for this part, and that a bet on it is worth the number of. They
// come in the order of all traits, so the clues can only take some out.
pub fn Part.choices_left(self, suspects: [Creature]) -> List<Trait> {
  all.filter(trait => trait.part() == self and suspects.any(beast => trait.is_true_of(beast)))
}

// How think lists it among the other choices for its part.
pub table Trait.label(self) -> Text {
  :bulk(bulk)         => bulk.likeness
  :eyes(eyes)         => eyes.name
  :gait(gait)         => gait.name
  :appetite(appetite) => appetite.food
  :fear(fear)         => fear.cause
}

// How to say that the creature has this choice for the part, or one of several that "or" joins.
pub fn Part.wording(self, choice: Str) -> Text {
  match self {
    :bulk => "it's the size of {choice}"
    :eyes => "it has {choice} eyes"
    :gait => "it {choice}"
    :appetite => "it eats {choice}"
    :fear => "it fears {choice}"
  }
}

pub fn Trait.wording(self) -> Text { @part().wording(@label()) }
