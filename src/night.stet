// One night at the fire, from dusk to dawn. What it has to say is returned as paragraphs.
import random { Rng }
import ./creature { Creature }
import ./dawn
import ./fire { Fire }
import ./hours { Hour }
import ./noises { Noise }
import ./storyteller { Storyteller }
import ./trials { Action, Trial }

const hours_of_fuel = 3

pub type Night {
  pub readonly teller: Storyteller,
  pub readonly hour: Hour? = :ten,  // This is none once it's dawn.
  fuel: Size = hours_of_fuel,       // How many more hours the fire will stay high.
  rng: Rng,
}

pub fn Night.new(seed: u64) -> Night { Night { teller: Storyteller.new(), rng: random.new(seed) } }

pub const opening: List<Text> = [
  "EYES BEYOND THE FIRE",
  "It is a long walk back to the road, and the last of the daylight has gone. Supper is over. "
    + "You are just reaching for the marshmallows when you see them, past the edge of the "
    + "firelight, between one tree and the next.",
  "Eyes. They have been there for some time.",
]

fn Night.fire(self) -> Fire {
  if @fuel > 0 { :high } else { :low }
}

// Friends take an hour each, in turn.
pub fn Night.prompt(self, hour: Hour, names: [Text]) -> Text {
  who = if names.is_empty() { "What" } else { "{names[Int(hour) % names.size]}, what" }
  "--- {hour.label}. The fire is {@fire().name}. {who} do you do? ---"
}

// Spends the hour on an action.
pub fn Night.act(edit self, action: Action) -> List<Text> {
  hour = @hour else panic("nobody acts after dawn")
  had = @teller.suspects.size
  var story: List<Text> = [@narrate(action, hour)]
  story.push(tally(had, @teller.suspects.size))

  if hour.has_noise() {
    noise = @rng.choice(Noise.all.filter(noise => noise.dread == hour.mood))
      else panic("each mood has a noise")
    story.push(@narrate(:overhear(noise), hour))
  }

  // The fire changes last, so that the whole hour is remembered under the one that the prompt
  // showed.
  @fuel = fuel_after(action, @fuel)
  @hour = hour.next()
  story
}

// All that's said of the creature before dawn goes through here, and so becomes a clue.
fn Night.narrate(edit self, action: Action, hour: Hour) -> Text {
  trial = Trial { action, fire: @fire() }
  is_repeat = @teller.clues.any(clue => clue.trial == trial)
  sign = @teller.tell(trial, hour, edit @rng)

  var told = action.narration()
  if is_repeat { told += " It goes just as before." }
  told += " {sign.text()}"
  if sign.dread() != :calm and hours.comfort(hour) is some(comfort) { told += " {comfort}" }
  told
}

fn fuel_after(action: Action, fuel: Size) -> Size {
  match action {
    :deed(:stoke) => hours_of_fuel
    :deed(:bank) => 0
    else => max(fuel - 1, 0)
  }
}

fn tally(had: Int, left: Int) -> Text {
  if left == 1 {
    "(There is only one thing that it can be.)"
  } else if left == had {
    "(It could still be any of {left} creatures.)"
  } else {
    "(That rules out {had - left}. It could still be any of {left} creatures.)"
  }
}

// Goes over the clues, and what they leave open.
pub fn Night.think(self) -> List<Text> {
  suspects = @teller.suspects
  possibilities = [
    "For all that you know so far:",
    "  It's the size of {alternatives(suspects, beast => beast.bulk.likeness)}.",
    "  It has {alternatives(suspects, beast => beast.eyes.name)} eyes.",
    "  It {alternatives(suspects, beast => beast.gait.name)}.",
    "  It eats {alternatives(suspects, beast => beast.appetite.food)}.",
    "  It fears {alternatives(suspects, beast => beast.fear.cause)}.",
  ]

  @teller.clues.map(clue => clue.recap()) + [possibilities.join("\n")]
}

fn alternatives(suspects: [Creature], part: fn(Creature) -> Text) -> Text {
  Set.of(suspects.map(part)).keys().join(" or ")
}

pub fn Night.end(edit self) -> List<Text> {
  @hour = none
  dawn.tell(@teller, edit @rng)
}
