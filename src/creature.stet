// The parts that a creature is assembled from, and every creature that they make.

pub table Bulk | likeness: Str | title: Str {
  tiny         | "a teapot"    | "Least"
  middling     | "a sheepdog"  | "Common"
  large        | "a pony"      | "Greater"
  huge         | "a haystack"  | "Colossal"
}

pub table Appetite | food: Str | title: Str {
  meat             | "meat"    | "Gristle"
  sweets           | "sweets"  | "Sugar"
  wool             | "socks"   | "Sock"
  tin              | "spoons"  | "Spoon"
  embers           | "embers"  | "Cinder"
}

pub table Gait | verb: Str | habit: Str                 | title: Str {
  prowls       | "prowl"   | "prowls on four soft feet" | "prowler"
  hops         | "hop"     | "hops on one broad foot"   | "hopper"
  slithers     | "slither" | "slithers on its belly"    | "slinker"
  climbs       | "climb"   | "climbs from tree to tree" | "dangler"
}

pub table Fear | cause: Str    | title: Str {
  fire         | "fire"        | "Flame-Shy"
  noise        | "loud noises" | "Flinching"
  dark         | "the dark"    | "Lamp-Loving"
  solitude     | "being alone" | "Lonesome"
}

pub table Eyes | count: Int {
  two          | 2
  three        | 3
  seven        | 7
}

pub data Creature { bulk: Bulk, appetite: Appetite, gait: Gait, fear: Fear, eyes: Eyes }

// A creature's number has a digit for each part, and its eyes are the last digit.
const per_fear = Eyes.all.size
const per_gait = Fear.all.size * per_fear
const per_appetite = Gait.all.size * per_gait
const per_bulk = Appetite.all.size * per_appetite
const creature_count = Bulk.all.size * per_bulk

spec fn number_of(beast: Creature) -> Int {
  Int(beast.bulk) * per_bulk
    + Int(beast.appetite) * per_appetite
    + Int(beast.gait) * per_gait
    + Int(beast.fear) * per_fear
    + Int(beast.eyes)
}

fn numbered(number: Int) -> Creature {
  require 0 <= number < creature_count
  claim number_of(result) == number

  Creature {
    bulk: Bulk.all[number / per_bulk],
    appetite: Appetite.all[number % per_bulk / per_appetite],
    gait: Gait.all[number % per_appetite / per_gait],
    fear: Fear.all[number % per_gait / per_fear],
    eyes: Eyes.all[number % per_fear],
  }
}

pub fn all() -> List<Creature> {
  claim every beast: Creature { result.has(beast) } by { prove result[number_of(beast)] == beast }
  claim result.all_distinct(beast => beast)

  List.filled_by(creature_count, numbered)
}

pub fn Creature.is_big(self) -> Bool { @bulk is :large | :huge }

// Only a meat-eater would eat a camper, and a tiny one couldn't.
pub fn Creature.is_harmless(self) -> Bool { @appetite != :meat or @bulk == :tiny }

pub fn Creature.species(self) -> Text {
  "{@bulk.title} {@fear.title} {@appetite.title}{@gait.title}"
}

pub fn Creature.description(self) -> Text {
  "It is the size of {@bulk.likeness}, and it has {@eyes.name} eyes. It {@gait.habit}, "
    + "eats nothing but {@appetite.food}, and is terribly afraid of {@fear.cause}."
}
