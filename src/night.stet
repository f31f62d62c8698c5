// One night at the fire, from dusk to dawn. What it has to say is returned as paragraphs.
import random { Rng }
import ./bets { Bet }
import ./creature { Creature }
import ./dawn
import ./fire { Fire }
import ./friends
import ./hours { Hour }
import ./noises { Noise }
import ./storyteller { Clue, Storyteller }
import ./traits { Part, Trait }
import ./trials { Action, Trial }

const hours_of_fuel = 3

pub type Night {
  pub readonly teller: Storyteller,
  pub readonly hour: Hour? = :ten,  // This is none once it's dawn.
  fuel: Size = hours_of_fuel,       // How many more hours the fire will stay high.
  rng: Rng,
  bets: List<Bet> = [],  // In the order that they were placed.
}
  // No friend has two bets on one part, so none can be paid twice for it.
  claim @bets.all_distinct(bet => (bet.friend, bet.trait.part()))
  // Two noes take until midnight, so a yes that's owed can't bring calm before then.
  claim if @hour == :ten { @teller.clues.is_empty() }
  claim if @hour is some(:ten | :eleven) { not storyteller.is_yes_owed(@teller.clues) }

pub fn Night.new(seed: u64) -> Night { Night { teller: Storyteller.new(), rng: random.new(seed) } }

pub const opening: List<Text> = [
  "EYES BEYOND THE FIRE",
  "It is a long walk back to the road, and the last of the daylight has gone. Supper is over. "
    + "You are just reaching for the marshmallows when you see them, past the edge of the "
    + "firelight, between one tree and the next.",
  "Eyes. They have been there for some time.",
]

pub fn Night.fire(self) -> Fire {
  if @fuel > 0 { :high } else { :low }
}

pub fn Night.prompt(self, hour: Hour, names: [Text]) -> Text {
  claim result.starts_with("--- {hour.label}. The fire is {@fire().name}. ")

  who = if friends.whose_turn(hour, names) is some(name) { "{name}, what" } else { "What" }
  "--- {hour.label}. The fire is {@fire().name}. {who} do you do? ---"
}

// Spends the hour on an action.
pub fn Night.act(edit self, action: Action) -> List<Text> {
  proved require @hour is not none
  claim never panics

  // The clock moves on by just one hour.
  claim old @hour is some(spent) and @hour == spent.next()

  spec earlier = (old @teller.clues).size
  spec has_noise = old @hour is some(hour) and hour.has_noise()

  // The record gains the action, and then any noise, under the hour and the fire of the prompt.
  claim (old @teller.clues).is_prefix_of(@teller.clues)
  claim @teller.clues.size == earlier + if has_noise { 2 } else { 1 }
  claim @teller.clues[earlier].trial.action == action
  claim if has_noise { @teller.clues[earlier + 1].trial.action is :overhear(_) }
  claim every at in earlier..@teller.clues.size {
    @teller.clues[at].hour == old @hour and @teller.clues[at].trial.fire == (old self).fire()
  }

  // It says what those clues say, with the tally and any news of bets between, and nothing else.
  spec usual_size = if has_noise { 3 } else { 2 }
  claim match bets.announcement(@bets, old @teller.suspects, @teller.suspects) {
    some(news) => result.size == usual_size + 1 and result[2] == news
    none => result.size == usual_size
  }

  claim result[0] == narration(@teller.clues[earlier], old @teller.clues)
  claim result[1] == tally(old @teller.suspects.size, @teller.suspects.size)
  claim if has_noise {
    result[result.size - 1] == narration(@teller.clues[earlier + 1], @teller.clues[..earlier + 1])
  }

  // No bet is changed, and one that's settled stays as it is, so it isn't announced again.
  claim @bets == old @bets
  claim every bet in @bets {
    bets.standing(bet.trait, old @teller.suspects) == :open
      or bets.standing(bet.trait, old @teller.suspects)
        == bets.standing(bet.trait, @teller.suspects)
  }

  hour = @hour else panic("nobody acts after dawn")
  had = @teller.suspects
  trial = Trial { action, fire: @fire() }
  var story: List<Text> = [narrate(edit @teller, trial, hour, edit @rng)]
  story.push(tally(had.size, @teller.suspects.size))
  if bets.announcement(@bets, had, @teller.suspects) is some(news) { story.push(news) }

  if hour.has_noise() {
    noise = @rng.choice(Noise.all.filter(noise => noise.dread == hour.mood))
      else panic("each mood has a noise")
    story.push(narrate(edit @teller, Trial { ..trial, action: :overhear(noise) }, hour, edit @rng))
  }

  // The fire changes last, so that the whole hour is remembered under the prompt's.
  @fuel = fuel_after(action, @fuel)
  @hour = hour.next()
  story
}

// All that's said of the creature before dawn goes through here, and so becomes a clue.
fn narrate(edit teller: Storyteller, trial: Trial, hour: Hour, edit rng: Rng) -> Text {
  claim if trial.action is :overhear(_) { teller.suspects == old teller.suspects }

  earlier = teller.clues.size
  sign = teller.tell(trial, hour, edit rng)
  narration(Clue { hour, trial, sign }, teller.clues[..earlier])
}

// How a clue is told as it happens.
fn narration(clue: Clue, earlier: [Clue]) -> Text {
  claim result.starts_with(clue.trial.action.narration()) and result.contains(clue.sign.text())

  var told = clue.trial.action.narration()
  if earlier.any(other => other.trial == clue.trial) { told += " It goes just as before." }
  told += " {clue.sign.text()}"
  if clue.sign.dread() != :calm and hours.comfort(clue.hour) is some(comfort) {
    told += " {comfort}"
  }

  told
}

fn fuel_after(action: Action, fuel: Size) -> Size {
  match action {
    :deed(:stoke) => hours_of_fuel
    :deed(:bank) => 0
    else => max(fuel - 1, 0)
  }
}

fn tally(had: Size, left: Size) -> Text {
  claim never panics

  if left == 1 {
    "(There is only one thing that it can be.)"
  } else if left == had {
    "(It could still be any of {left} creatures.)"
  } else {
    "(That rules out {had - left}. It could still be any of {left} creatures.)"
  }
}

// Takes a bet or refuses it, and returns the reply.
pub fn Night.bet(edit self, friend: Text?, trait: Trait) -> Text {
  claim never panics

  // It takes no time, and doesn't touch the clues, the fire or the storyteller's dice.
  claim identical(self, Night { ..old self, bets: @bets })

  // It's taken just when it could still go either way, and is the friend's first on that part.
  spec offered = Bet { friend, trait, worth: bets.worth(trait, old @teller.suspects) }
  spec is_fair = storyteller.could_be(trait, old @teller.clues)
    and (any beast: Creature {
      storyteller.fits(beast, old @teller.clues) and not trait.is_true_of(beast)
    })
    and every bet in old @bets { bet.friend != friend or bet.trait.part() != trait.part() }
  claim @bets == if is_fair { old @bets + [offered] } else { old @bets }
  claim if is_fair { result == offered.confirmation() }

  if @bets.first_where(bet => bet.friend == friend and bet.trait.part() == trait.part())
      is some(earlier) {
    return earlier.reminder()
  }

  if @teller.clue_against(trait) is some(clue) {
    return "That can't be. Remember this?\n{clue.recap()}"
  }

  if bets.standing(trait, @teller.suspects) == :won { return "That much is certain already." }

  placed = Bet { friend, trait, worth: bets.worth(trait, @teller.suspects) }
  @bets.push(placed)
  placed.confirmation()
}

// Goes over the clues, what they leave open, and any bets.
pub fn Night.think(self) -> List<Text> {
  claim every at, clue in @teller.clues { result[at] == clue.recap() }
  claim if not @bets.is_empty() { result.last() == bets.listing(@bets, @teller.suspects) }

  suspects = @teller.suspects
  possibilities: List<Text> =
    ["For all that you know so far:"] + Part.all.map(part => "  {alternatives(suspects, part)}")

  var thoughts = @teller.clues.map(clue => clue.recap()) + [possibilities.join("\n")]
  if not @bets.is_empty() { thoughts.push(bets.listing(@bets, suspects)) }
  thoughts
}

// Returns a sentence such as "It has two or seven eyes."
fn alternatives(suspects: [Creature], part: Part) -> Text {
  wording = part.wording(part.choices_left(suspects).map(trait => trait.label()).join(" or "))
  "{wording[..1].upper_ascii()}{wording[1..]}."
}

pub fn Night.end(edit self, names: [Text]) -> List<Text> {
  // The ending is that of the creature that the storyteller settled on, and of the whole record.
  claim any Storyteller.reveal returned beast {
    result == dawn.tell(beast, old @teller.clues) + bets.reckoning(old @bets, beast, names)
  }

  // That creature leaves no bet open, and bears out each one that was won or lost in the night.
  claim any Storyteller.reveal returned beast {
    every bet in old @bets {
      bets.standing(bet.trait, [beast]) != :open
        and (bets.standing(bet.trait, old @teller.suspects) == :open
          or bets.standing(bet.trait, old @teller.suspects) == bets.standing(bet.trait, [beast]))
    }
  }

  @hour = none
  beast = @teller.reveal(edit @rng)
  dawn.tell(beast, @teller.clues) + bets.reckoning(@bets, beast, names)
}

// Bets never sway the story. Placing one changes only the list of bets, and these two say that the
// list makes no difference to an hour, or to the dawn. They're only here to be proved.
pub fn acts_as_without_bets(camp: Night, action: Action) -> ProofOnly<Bool> {
  proved require camp.hour is not none
  claim result

  var with_bets = copy camp, without = Night { ..camp, bets: [] }
  _ = with_bets.act(action)
  _ = without.act(action)
  proof_only(identical(Night { ..with_bets, bets: [] }, without))
}

pub fn ends_as_without_bets(camp: Night, names: [Text]) -> ProofOnly<Bool> {
  claim result

  var with_bets = copy camp, without = Night { ..camp, bets: [] }
  ending = with_bets.end(names)
  plain_ending = without.end(names)
  proof_only(plain_ending.is_prefix_of(ending))
}
