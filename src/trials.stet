// The things that can be tried on a creature, and the one function that says how it reacts.
import ./creature { Appetite, Creature }
import ./deeds { Deed }
import ./fire { Fire }
import ./noises { Noise }
import ./questions { Question, Topic }
import ./scraps { Scrap }
import ./signs { Reaction }

// The campers choose all of these but `overhear`.
pub type Action = count_eyes | throw(Scrap) | ask(Question) | deed(Deed) | overhear(Noise)

// An action, and the conditions that it was tried under. The spec calls this a test.
pub data Trial { action: Action, fire: Fire }

spec fn feeds(action: Action, appetite: Appetite) -> Bool {
  match appetite {
    :meat => action == :throw(:bacon)
    :sweets => action == :throw(:marshmallow)
    :wool => action == :throw(:sock)
    :tin => action == :throw(:spoon)
    :embers => action == :throw(:ember)
  }
}

pub fn react(beast: Creature, trial: Trial) -> Reaction {
  // It eats its own food whenever that's thrown, and nothing else.
  claim result.was_fed == feeds(trial.action, beast.appetite)

  // The campers are never blamed for a fright that they had no hand in.
  claim if trial.action is :overhear(_) { not result.was_scared }

  match trial.action {
    :count_eyes => Reaction {
      sign: :eyes(beast.eyes.count),
      reason: "You counted right. It has {beast.eyes.name}, and it is vain about them.",
    }
    :throw(scrap) => scraps.react(beast, scrap, trial.fire)
    :ask(question) => questions.react(beast, question, trial.fire)
    :deed(deed) => deeds.react(beast, deed, trial.fire)
    :overhear(noise) => noises.react(beast, noise)
  }
}

// What's said as the action is taken.
pub fn Action.narration(self) -> Text {
  match self {
    :count_eyes => "You shade your face from the fire, and count."
    :throw(scrap) => scrap.narration
    :ask(:whether(guess)) =>
      "\"{Question.whether(guess).wording()}\" you shout. \"Knock once for yes, twice for no!\""
    :ask(:open(:other)) => "You call that out into the trees. \"{Topic.other.wording}\" you add."
    :ask(question) => "\"{question.wording()}\" you shout."
    :deed(deed) => deed.narration
    :overhear(_) => "Time passes."
  }
}

// How the action is remembered afterward.
pub fn Action.recap(self) -> Text {
  match self {
    :count_eyes => "You counted its eyes."
    :throw(scrap) => "You threw {scrap.noun}."
    :ask(question) => "You shouted, \"{question.wording()}\""
    :deed(deed) => deed.recap
    :overhear(_) => "Time passed."
  }
}
