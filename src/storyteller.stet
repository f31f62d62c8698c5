// The storyteller never picks a creature during the night. It holds all that could still be out
// there, narrates what one of them would do, and lets go of those that would have done otherwise.
import random { Rng }
import ./creature { Creature }
import ./hours { Hour }
import ./questions
import ./signs { Dread, Sign }
import ./traits { Trait }
import ./trials { Trial }

pub data Clue { hour: Hour, trial: Trial, sign: Sign }

pub fn Clue.recap(self) -> Text {
  claim result.starts_with("{@hour.label}, by a {@trial.fire.name} fire.")
  claim result.contains(@trial.action.recap()) and result.ends_with(@sign.text())

  "{@hour.label}, by a {@trial.fire.name} fire. {@trial.action.recap()} {@sign.text()}"
}

pub fn sign_of(beast: Creature, trial: Trial) -> Sign { trials.react(beast, trial).sign }

pub spec fn fits(beast: Creature, clues: [Clue]) -> Bool {
  every clue in clues { sign_of(beast, clue.trial) == clue.sign }
}

pub spec fn could_be(trait: Trait, clues: [Clue]) -> Bool {
  any beast: Creature { fits(beast, clues) and trait.is_true_of(beast) }
}

// Whether two noes have been knocked, with no yes since the first of them.
pub spec fn is_yes_owed(clues: [Clue]) -> Bool {
  any first in 0..clues.size {
    clues[first].sign is :knocks(false, _)
      and (any second in first + 1..clues.size { clues[second].sign is :knocks(false, _) })
      and every later in first..clues.size { clues[later].sign is not :knocks(true, _) }
  }
}

pub type Storyteller {
  pub readonly clues: List<Clue>,
  pub readonly suspects: List<Creature>,

  // Those that there were just before each clue. They're kept only for `clue_against`, so that it
  // can look back without trying the clues on every creature again.
  past_suspects: List<List<Creature>>,
}
  // At least one creature fits everything narrated so far, and relief is still possible.
  claim any beast in @suspects { beast.is_harmless() }
  // The suspects are all of the creatures that fit, and no others.
  claim every beast: Creature { @suspects.has(beast) == fits(beast, @clues) }
  // None is listed twice, so their number is the number of creatures that fit.
  claim @suspects.all_distinct(beast => beast)
  // The same was true of the suspects before each clue.
  claim @past_suspects.size == @clues.size
  claim every at in 0..@clues.size {
    every beast: Creature { @past_suspects[at].has(beast) == fits(beast, @clues[..at]) }
  }
  // No two clues give different results for the same test under the same conditions.
  claim every first in @clues {
    every second in @clues {
      if first.trial == second.trial { first.sign == second.sign }
    }
  }

pub fn Storyteller.new() -> Storyteller {
  claim result.clues.is_empty()

  Storyteller { clues: [], suspects: creature.all(), past_suspects: [] }
}

// Decides what comes of a trial, and holds the rest of the story to it.
pub fn Storyteller.tell(edit self, trial: Trial, hour: Hour, edit rng: Rng) -> Sign {
  claim never panics
  claim @clues == old @clues + [Clue { hour, trial, sign: result }]

  // It rules out every creature that would have done something else, and no other.
  claim every beast: Creature {
    @suspects.has(beast) == ((old @suspects).has(beast) and sign_of(beast, trial) == result)
  }

  // A noise rules nothing out, so it can't make the tally before it untrue.
  claim if trial.action is :overhear(_) { @suspects == old @suspects }

  // After two noes, it gives a yes whenever a harmless creature offers one.
  spec candidates = (old self).harmless_suspects()
  spec is_yes_due = is_yes_owed(old @clues)
    and any beast in candidates { sign_of(beast, trial) is :knocks(true, _) }
  claim if is_yes_due { result is :knocks(true, _) }

  // Otherwise it gives the hour's mood whenever one offers that and the reserve can be kept.
  claim every beast in candidates {
    if not is_yes_due
        and sign_of(beast, trial).dread() == hour.mood
        and candidates.count(other => sign_of(other, trial) == sign_of(beast, trial))
          >= hour.reserve {
      result.dread() == hour.mood
    }
  }

  // Before midnight, no outcome is calm if an eerie or dire one would keep the reserve. Night
  // claims that no yes is owed so early.
  claim every beast in candidates {
    if hour is :ten | :eleven
        and not is_yes_due
        and sign_of(beast, trial).dread() != :calm
        and candidates.count(other => sign_of(other, trial) == sign_of(beast, trial))
          >= hour.reserve {
      result.dread() != :calm
    }
  }

  outcomes = @harmless_suspects().map(beast => sign_of(beast, trial))

  // The dice are thrown even when a yes is owed, so that owing one doesn't change later chances.
  best = best_for_story(outcomes, hour, edit rng)
  sign = owed_yes(outcomes, @clues) else best
  @past_suspects.push(@suspects)
  @suspects.retain(beast => sign_of(beast, trial) == sign)
  @clues.push(Clue { hour, trial, sign })
  sign
}

// Returns the clue that ruled out the last creature with this trait, or none if one still fits.
pub fn Storyteller.clue_against(self, trait: Trait) -> Clue? {
  claim never panics
  claim (result is none) == could_be(trait, @clues)
  claim if result is some(clue) {
    any at in 0..@clues.size {
      @clues[at] == clue and could_be(trait, @clues[..at]) and not could_be(trait, @clues[..at + 1])
    }
  }

  if @suspects.any(beast => trait.is_true_of(beast)) { return none }

  prove trait.is_true_of(example_of(trait)) and @past_suspects[0].has(example_of(trait))
  at = @past_suspects.find_last_where(suspects => suspects.any(beast => trait.is_true_of(beast)))
    else panic("at dusk, it could have any trait")
  @clues[at]
}

// Some creature that has the trait. This is only for the proof of `clue_against`, which needs one
// to show that every trait is possible at dusk.
spec fn example_of(trait: Trait) -> Creature {
  Creature {
    bulk: if trait is :bulk(bulk) { bulk } else { :tiny },
    eyes: if trait is :eyes(eyes) { eyes } else { :two },
    gait: if trait is :gait(gait) { gait } else { :prowls },
    appetite: if trait is :appetite(appetite) { appetite } else { :meat },
    fear: if trait is :fear(fear) { fear } else { :fire },
  }
}

// Settles on the creature that was out there all along.
pub fn Storyteller.reveal(self, edit rng: Rng) -> Creature {
  claim never panics
  claim fits(result, @clues) and result.is_harmless()

  // It would never eat a camper, whatever `is_harmless` may come to say.
  claim if result.appetite == :meat { result.bulk == :tiny }
  claim every clue in @clues {
    if clue.sign is :eyes(counted) { counted == result.eyes.count }
  }

  claim every clue in @clues {
    if clue.trial.action is :ask(:whether(guess)) {
      clue.sign is :knocks(is_yes, _) and is_yes == questions.is_true_of(guess, result)
    }
  }

  candidates = @harmless_suspects()
  candidates[rng.below(candidates.size)]
}

fn Storyteller.harmless_suspects(self) -> List<Creature> {
  @suspects.filter(beast => beast.is_harmless())
}

// Returns a yes from among the outcomes, if there is one and the last two answers were both no.
fn owed_yes(outcomes: [Sign], clues: [Clue]) -> Sign? {
  latest = try clues.find_last_where(clue => clue.sign is :knocks(_, _))
  previous = try clues[..latest].find_last_where(clue => clue.sign is :knocks(_, _))
  if clues[latest].sign.is_yes() or clues[previous].sign.is_yes() { return none }

  outcomes.first_where(sign => sign.is_yes())
}

// Returns the outcome that suits the hour best, given one for each candidate. Ties go by chance.
fn best_for_story(outcomes: [Sign], hour: Hour, edit rng: Rng) -> Sign {
  claim never panics
  proved require not outcomes.is_empty()
  claim outcomes.has(result)

  // If any outcome keeps the reserve, the one that's chosen does. If one of those has the hour's
  // mood, so does the one that's chosen. In an eerie hour, it's calm only if all of those are.
  claim every sign in outcomes {
    if backers(outcomes, sign) >= hour.reserve {
      backers(outcomes, result) >= hour.reserve
        and (sign.dread() != hour.mood or result.dread() == hour.mood)
        and (hour.mood != :eerie or sign.dread() == :calm or result.dread() != :calm)
    }
  }

  var choices = Set.of(outcomes).keys()
  rng.shuffle(edit choices)
  prove every sign in outcomes { choices.has(sign) }
  choices.min_by(sign => misfit(hour, sign.dread(), backers(outcomes, sign)))
    else panic("a harmless creature always fits")
}

// How many of the candidates would be left by this outcome.
fn backers(outcomes: [Sign], sign: Sign) -> Size { outcomes.count(other => other == sign) }

// How badly an outcome would suit the story. These are compared field by field, so keeping the
// reserve comes before the mood. A creature that's decided early would leave no choice of mood.
data Misfit {
  shortfall: Int,  // How many more harmless creatures it would take to keep the reserve.
  mood_rank: Int,
}

Misfit is Ordered

// The misfit of an outcome that would leave this many harmless creatures.
fn misfit(hour: Hour, dread: Dread, left: Size) -> Misfit {
  shortfall = max(hour.reserve - left, 0)
  Misfit { shortfall, mood_rank: mood_rank(hour.mood, dread, shortfall == 0) }
}

// Where an outcome's mood comes among an hour's choices, with 0 for the first. Dread comes before
// relief, so an eerie hour takes dire over calm, unless neither keeps the reserve.
table mood_rank(wanted: Dread, given: Dread, keeps_reserve: Bool) -> Int {
  :eerie | :eerie | _     => 0
  :eerie | :dire  | _     => 1
  :eerie | :calm  | false => 1
  :eerie | :calm  | true  => 2
  :dire  | :dire  | _     => 0
  :dire  | :eerie | _     => 1
  :dire  | :calm  | _     => 2
  :calm  | :calm  | _     => 0
  :calm  | :eerie | _     => 1
  :calm  | :dire  | _     => 2
}

// Two noes can turn a no into a yes, and do nothing else: the dice, and any other outcome, are as
// the story alone would have them. This is only here to be proved.
pub fn only_turns_a_no(teller: Storyteller, trial: Trial, hour: Hour, rng: Rng) -> ProofOnly<Bool> {
  claim result

  var telling = copy teller, dice = copy rng, usual_dice = copy rng
  told = telling.tell(trial, hour, edit dice)
  outcomes = teller.harmless_suspects().map(beast => sign_of(beast, trial))
  usual = best_for_story(outcomes, hour, edit usual_dice)
  spec is_turned =
    is_yes_owed(teller.clues) and usual is :knocks(false, _) and told is :knocks(true, _)
  prove identical(dice, usual_dice)
  prove told == usual or (told is :knocks(true, _) and is_yes_owed(teller.clues))

  // A question has only one yes, so any other answer to it is a no.
  prove outcomes.has(told) and outcomes.has(usual)
  prove every one: Creature {
    every other: Creature {
      if sign_of(one, trial) is :knocks(true, _) {
        sign_of(other, trial) == sign_of(one, trial) or sign_of(other, trial) is :knocks(false, _)
      }
    }
  }

  prove told == usual or usual is :knocks(false, _)
  proof_only(identical(dice, usual_dice) and (told == usual or is_turned))
}
