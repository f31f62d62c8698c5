// The clues, the tally and the dawn. These tests go by the printed page, as a suspicious player
// would.
import random
import server/scenarios
import ../creature
import ../noises { Noise }
import ../trials { Action, Trial }
import ../testing/game { Scene, dialogue, scenes, transcript, with_game }
import ../testing/samples { Mix, draw_actions, line_for }

test "a first marshmallow doesn't get a calm answer" with scenarios {
  with_game(() => {
    expect dialogue("--seed 1", "throw a marshmallow\nquit\n") == """
      --- 10 pm. The fire is high. What do you do? ---

      You lob a warm marshmallow toward the eyes. Something gasps and smacks and
      gurgles, like a throat being held shut.

      (That rules out 480. It could still be any of 480 creatures.)

      Time passes. There is a slow scratching, like a fingernail on a door.

      --- 11 pm. The fire is high. What do you do? ---

      You zip up the tent. Whatever it was, it will never have to decide.
      """
  })
}

test "the tally counts the creatures that fit the page, and those that have just stopped fitting" (
  seed: u32,
  mix: Mix,
  draw: u64,
) with scenarios {
  actions = draw_actions(mix, random.new(draw))
  with_game(() => {
    story = scenes(transcript("--seed {seed}", actions.map(line_for).join("\n")))
    var possible = creature.all()
    for at, action in actions {
      had = possible.size
      possible = story[at].narrow(possible, action)
      left = possible.size
      expect possible.any(beast => beast.is_harmless())
      expect story[at].paragraphs[1] == match (had - left, left) {
        (_, 1) => "(There is only one thing that it can be.)"
        (0, _) => "(It could still be any of {left} creatures.)"
        (gone, _) => "(That rules out {gone}. It could still be any of {left} creatures.)"
      }
    }
  })
}

// The action, and then any noise that the scene tells of.
fn Scene.events(self, action: Action) -> List<Action> {
  overheard = @paragraphs[2..].map(paragraph => {
    [noise] = Noise.all.filter(noise => paragraph.contains(noise.text))
      else panic("only a noise may follow the tally")
    Action.overhear(noise)
  })

  [action] + overheard
}

test "the creature at dawn did all that was printed, and all of it is explained" (
  seed: u32,
  mix: Mix,
  draw: u64,
) with scenarios {
  actions = draw_actions(mix, random.new(draw))
  with_game(() => {
    story = scenes(transcript("--seed {seed}", actions.map(line_for).join("\n")))
    expect story.size == 9 and story[8].heading == "--- Dawn ---"
    [meeting, picture, description, _, ..] = story[8].paragraphs else panic("dawn is too short")
    [beast] = creature.all().filter(beast => beast.description() == description)
      else panic("dawn should describe one creature")
    expect meeting.ends_with("the {beast.species()}.")
    expect picture.count("O") == beast.eyes.count

    var explanations = List<Text>(), tried = List<Trial>()
    for at, action in actions {
      scene = story[at]
      for nth, event in scene.events(action) {
        trial = Trial { action: event, fire: scene.fire() }
        reaction = trials.react(beast, trial)
        sign = reaction.sign.text()
        told = scene.paragraphs[2 * nth]  // The tally comes between the two.
        expect told.starts_with(event.narration()) and told.contains(sign)
        expect told.contains("It goes just as before.") == tried.has(trial)
        tried.push(trial)
        explanations.push("{scene.dateline()} {event.recap()} {sign} {reaction.reason}")
      }
    }

    expect explanations.size == 11
    expect story[8].paragraphs[4..story[8].paragraphs.size - 1] == explanations
  })
}
