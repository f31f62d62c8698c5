// The parts that a creature is assembled from, and every creature that they make.

pub table Bulk | likeness: Str | title: Str {
  tiny         | "a teapot"    | "Least"
  middling     | "a sheepdog"  | "Common"
  large        | "a pony"      | "Greater"
  huge         | "a haystack"  | "Colossal"
}

pub table Appetite | food: Str | title: Str {
  meat             | "meat"    | "Gristle"
  sweets           | "sweets"  | "Sugar"
  wool             | "socks"   | "Sock"
  tin              | "spoons"  | "Spoon"
  embers           | "embers"  | "Cinder"
}

pub table Gait | verb: Str | habit: Str                 | title: Str {
  prowls       | "prowl"   | "prowls on four soft feet" | "prowler"
  hops         | "hop"     | "hops on one broad foot"   | "hopper"
  slithers     | "slither" | "slithers on its belly"    | "slinker"
  climbs       | "climb"   | "climbs from tree to tree" | "dangler"
}

pub table Fear | cause: Str    | title: Str {
  fire         | "fire"        | "Flame-Shy"
  noise        | "loud noises" | "Flinching"
  dark         | "the dark"    | "Lamp-Loving"
  solitude     | "being alone" | "Lonesome"
}

pub table Eyes | count: Int {
  two          | 2
  three        | 3
  seven        | 7
}

pub data Creature { bulk: Bulk, appetite: Appetite, gait: Gait, fear: Fear, eyes: Eyes }

pub fn all() -> List<Creature> {
  var creatures = List<Creature>()
  for bulk in Bulk.all {
    for appetite in Appetite.all {
      for gait in Gait.all {
        for fear in Fear.all {
          for eyes in Eyes.all {
            creatures.push(Creature { bulk, appetite, gait, fear, eyes })
          }
        }
      }
    }
  }

  creatures
}

pub fn Creature.is_big(self) -> Bool { @bulk is :large | :huge }

// Only a meat-eater would eat a camper, and a tiny one couldn't.
pub fn Creature.is_harmless(self) -> Bool { @appetite != :meat or @bulk == :tiny }

pub fn Creature.species(self) -> Text {
  "{@bulk.title} {@fear.title} {@appetite.title}{@gait.title}"
}

pub fn Creature.description(self) -> Text {
  "It is the size of {@bulk.likeness}, and it has {@eyes.name} eyes. It {@gait.habit}, "
    + "eats nothing but {@appetite.food}, and is terribly afraid of {@fear.cause}."
}
