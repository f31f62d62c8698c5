import ./signs { Dread }

// The shape of the story. Each hour is one turn, in which the storyteller aims for the mood, and
// tries to keep `reserve` harmless creatures for the hours after it.
pub table Hour | label: Str | mood: Dread | reserve: Int {
  eight        | "8 pm"     | :eerie      | 160
  nine         | "9 pm"     | :eerie      | 80
  ten          | "10 pm"    | :dire       | 40
  eleven       | "11 pm"    | :dire       | 24
  midnight     | "Midnight" | :dire       | 14
  one          | "1 am"     | :dire       | 8
  two          | "2 am"     | :eerie      | 5
  three        | "3 am"     | :calm       | 3
  four         | "4 am"     | :calm       | 2
  five         | "5 am"     | :calm       | 1
}

// Whether the hour ends with a noise. There's one for each mood, so none is heard twice.
pub fn Hour.has_noise(self) -> Bool { self is :nine | :midnight | :four }

// Returns none at dawn.
pub fn Hour.next(self) -> Hour? { Hour.all.get(Int(self) + 1) }
