import ./signs { Dread }

// The shape of the story. Each hour is one turn, in which the storyteller aims for the mood, and
// tries to keep `reserve` harmless creatures for the hours after it. A turn halves them, roughly,
// so a longer night would be decided well before dawn.
pub table Hour | label: Str | mood: Dread | reserve: Int {
  ten          | "10 pm"    | :eerie      | 220
  eleven       | "11 pm"    | :eerie      | 110
  midnight     | "Midnight" | :dire       | 50
  one          | "1 am"     | :dire       | 24
  two          | "2 am"     | :dire       | 12
  three        | "3 am"     | :calm       | 4
  four         | "4 am"     | :calm       | 2
  five         | "5 am"     | :calm       | 1
}

// Whether the hour ends with a noise. There's one for each mood, so none is heard twice.
pub fn Hour.has_noise(self) -> Bool { self is :ten | :one | :four }

// Late in the night, the creatures that are left may have no calm reaction to offer. The relief
// then has to come from the telling, which mustn't say anything about the creature.
pub table comfort(hour: Hour) -> Str? {
  :three => "Still, it has had all night to get you, and here you are."
  :four  => "But the stars are thinning, and you find that you're more curious than afraid."
  :five  => "A few hours ago, that would have frozen your blood. Now you almost smile."
  else   => none
}

// Returns none at dawn.
pub fn Hour.next(self) -> Hour? { Hour.all.get(Int(self) + 1) }
