// The actions that tests try, a line to type for each, and nights that are drawn from them.
import random { Rng }
import ../creature { Appetite, Fear, Gait }
import ../deeds { Deed }
import ../fire { Fire }
import ../hours { Hour }
import ../noises { Noise }
import ../questions { Guess, Question, Topic }
import ../scraps { Scrap }
import ../trials { Action, Trial }

pub fn all_questions() -> List<Question> {
  var guesses: List<Guess> = [:is_big, :is_small]
  guesses.extend(Appetite.all.map(appetite => Guess.eats(appetite)))
  guesses.extend(Gait.all.map(gait => Guess.moves(gait)))
  guesses.extend(Fear.all.map(fear => Guess.fears(fear)))
  guesses.map(guess => Question.whether(guess)) + Topic.all.map(topic => Question.open(topic))
}

// All that the campers can choose to do.
pub fn all_actions() -> List<Action> {
  var actions: List<Action> = [:count_eyes]
  actions.extend(Scrap.all.map(scrap => Action.throw(scrap)))
  actions.extend(all_questions().map(question => Action.ask(question)))
  actions.extend(Deed.all.map(deed => Action.deed(deed)))
  actions
}

pub fn all_trials() -> List<Trial> {
  actions = all_actions() + Noise.all.map(noise => Action.overhear(noise))
  actions.flat_map(action => Fire.all.map(fire => Trial { action, fire }))
}

// Many tests go through this list, so a new kind of action mustn't be left off it.
test "the list of trials is complete" (trial: Trial) { expect all_trials().has(trial) }

pub fn line_for(action: Action) -> Text {
  match action {
    :count_eyes => "count"
    :throw(scrap) => "throw {scrap.noun}"
    :ask(question) => question.wording()
    :deed(:shine) => "shine the flashlight"
    :deed(:approach) => "go closer"
    :deed(deed) => deed.name
    :overhear(_) => panic("a noise can't be typed")
  }
}

// What a night's actions are like.
pub type Mix =
  | even            // Each is as likely as any other.
  | all_different   // None is repeated.
  | repetitive      // Three are shared out among the hours.
  | mostly_guesses  // Most are yes-or-no questions.

// Returns an action for each hour of a night.
pub fn draw_actions(mix: Mix, take rng: Rng) -> List<Action> {
  actions = all_actions()
  guesses = actions.filter(action => action is :ask(:whether(_)))
  pool = match mix {
    :even => actions
    :all_different => return rng.sample(actions, Hour.all.size)
    :repetitive => rng.sample(actions, 3)
    :mostly_guesses => actions + guesses + guesses + guesses
  }

  Hour.all.map(_ => pool[rng.below(pool.size)])
}
