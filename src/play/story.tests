// The clues, the tally and the dawn. These tests go by the printed page, as a suspicious player
// would.
import random
import server/scenarios
import ../creature
import ../noises { Noise }
import ../trials { Action, Trial }
import ../testing/game { Scene, dialogue, scenes, transcript, with_game }
import ../testing/samples { Mix, draw_actions, line_for }

test "a first marshmallow doesn't get a calm answer" with scenarios {
  with_game(() => {
    expect dialogue("--seed 1", "throw a marshmallow\nquit\n") == """
      --- 10 pm. The fire is high. What do you do? ---

      You lob a warm marshmallow toward the eyes. Something gasps and smacks and
      gurgles, like a throat being held shut.

      (That rules out 480. It could still be any of 480 creatures.)

      Time passes. There is a slow scratching, like a fingernail on a door.

      --- 11 pm. The fire is high. What do you do? ---

      You zip up the tent. Whatever it was, it will never have to decide.
      """
  })
}

test "the tally counts the creatures that fit the page, and those that have just stopped fitting" (
  seed: u32,
  mix: Mix,
  draw: u64,
) with scenarios {
  actions = draw_actions(mix, random.new(draw))
  with_game(() => {
    story = scenes(transcript("--seed {seed}", actions.map(line_for).join("\n")))
    var possible = creature.all()
    for at, action in actions {
      had = possible.size
      possible = story[at].narrow(possible, action)
      left = possible.size
      expect possible.any(beast => beast.is_harmless())
      expect story[at].paragraphs[1] == match (had - left, left) {
        (_, 1) => "(There is only one thing that it can be.)"
        (0, _) => "(It could still be any of {left} creatures.)"
        (gone, _) => "(That rules out {gone}. It could still be any of {left} creatures.)"
      }
    }
  })
}

// The action, and then any noise that the scene tells of.
fn Scene.events(self, action: Action) -> List<Action> {
  overheard = @paragraphs[2..].map(paragraph => {
    [noise] = Noise.all.filter(noise => paragraph.contains(noise.text))
      else panic("only a noise may follow the tally")
    Action.overhear(noise)
  })

  [action] + overheard
}

test "the creature at dawn did all that was printed, and all of it is explained" (
  seed: u32,
  mix: Mix,
  draw: u64,
) with scenarios {
  actions = draw_actions(mix, random.new(draw))
  with_game(() => {
    story = scenes(transcript("--seed {seed}", actions.map(line_for).join("\n")))
    expect story.size == 9 and story[8].heading == "--- Dawn ---"
    [meeting, picture, description, _, ..] = story[8].paragraphs else panic("dawn is too short")
    [beast] = creature.all().filter(beast => beast.description() == description)
      else panic("dawn should describe one creature")
    expect meeting.ends_with("the {beast.species()}.")
    expect picture.count("O") == beast.eyes.count

    var explanations = List<Text>(), tried = List<Trial>()
    for at, action in actions {
      scene = story[at]
      for nth, event in scene.events(action) {
        trial = Trial { action: event, fire: scene.fire() }
        reaction = trials.react(beast, trial)
        sign = reaction.sign.text()
        told = scene.paragraphs[2 * nth]  // The tally comes between the two.
        expect told.starts_with(event.narration()) and told.contains(sign)
        expect told.contains("It goes just as before.") == tried.has(trial)
        tried.push(trial)
        explanations.push("{scene.dateline()} {event.recap()} {sign} {reaction.reason}")
      }
    }

    expect explanations.size == 11
    expect story[8].paragraphs[4..story[8].paragraphs.size - 1] == explanations
  })
}

test "a night can leave just one creature, which was both fed and frightened" with scenarios {
  input = """
    Do you prowl?
    Do you climb?
    Do you eat meat?
    throw the bacon
    hide
    bang the pans
    throw an ember
    listen
    """
  with_game(() => {
    expect dialogue("--seed 0", input) == """
      --- 10 pm. The fire is high. What do you do? ---

      "Do you prowl?" you shout. "Knock once for yes, twice for no!" A knock. A
      long, long wait. Another. No.

      (That rules out 240. It could still be any of 720 creatures.)

      Time passes. There is a slow scratching, like a fingernail on a door.

      --- 11 pm. The fire is high. What do you do? ---

      "Do you climb?" you shout. "Knock once for yes, twice for no!" A knock. A
      long, long wait. Another. No.

      (That rules out 240. It could still be any of 480 creatures.)

      --- Midnight. The fire is high. What do you do? ---

      "Do you eat meat?" you shout. "Knock once for yes, twice for no!" One knock,
      slow and heavy. Yes.

      (That rules out 384. It could still be any of 96 creatures.)

      --- 1 am. The fire is low. What do you do? ---

      You fling a rasher of bacon out past the edge of the light. There is a wet
      snap, and then a long, slow crunching.

      (It could still be any of 96 creatures.)

      Time passes. You hear digging. It goes on for about as long as a grave would
      take.

      --- 2 am. The fire is low. What do you do? ---

      You crawl into the tent, and pretend that nobody's home. It grunts twenty
      times, evenly, and goes to look behind the wrong bush.

      (That rules out 78. It could still be any of 18 creatures.)

      --- 3 am. The fire is low. What do you do? ---

      You beat the frying pan on the kettle, and roar. When you stop, there's a
      patter of what can only be applause.

      (That rules out 14. It could still be any of 4 creatures.)

      --- 4 am. The fire is low. What do you do? ---

      You flick an ember out of the fire, in a long red arc. There's a yelp and a
      scuffle, and the eyes reappear a long way back.

      (That rules out 2. It could still be any of 2 creatures.)

      Time passes. There's a soft thump, and a sound remarkably like "oof."

      --- 5 am. The fire is low. What do you do? ---

      You hold your breath, and listen. Thud. Thud. Thud. It is either your heart,
      or it isn't. A few hours ago, that would have frozen your blood. Now you
      almost smile.

      (There is only one thing that it can be.)

      --- Dawn ---

      The dark thins to gray, the gray to green, and there it is, blinking: the
      Least Flame-Shy Gristlehopper.

            .---------------.
            ( O O O O O O O )
            (      vvv      )
            '______| |______'
                  (___)

      It is the size of a teapot, and it has seven eyes. It hops on one broad foot,
      eats nothing but meat, and is terribly afraid of fire.

      And all at once, the night makes sense.

      10 pm, by a high fire. You shouted, "Do you prowl?" A knock. A long, long
      wait. Another. No.
          It was proud to know the answer: it hops on one broad foot.

      10 pm, by a high fire. Time passed. There is a slow scratching, like a
      fingernail on a door.
          It had an itch. With just the one foot, that means lying down first.

      11 pm, by a high fire. You shouted, "Do you climb?" A knock. A long, long
      wait. Another. No.
          It was proud to know the answer: it hops on one broad foot.

      Midnight, by a high fire. You shouted, "Do you eat meat?" One knock, slow and
      heavy. Yes.
          It was proud to know the answer: it eats meat.

      1 am, by a low fire. You threw the bacon. There is a wet snap, and then a
      long, slow crunching.
          It loves meat, and nobody ever taught it to chew quietly.

      1 am, by a low fire. Time passed. You hear digging. It goes on for about as
      long as a grave would take.
          It loves meat, and it had buried a sausage somewhere around there in June.

      2 am, by a low fire. You hid. It grunts twenty times, evenly, and goes to look
      behind the wrong bush.
          It thought that this was hide-and-seek, at which it has never won.

      3 am, by a low fire. You made a din. When you stop, there's a patter of what
      can only be applause.
          It thought that it was a concert. There wasn't a dry eye among the seven.

      4 am, by a low fire. You threw an ember. There's a yelp and a scuffle, and the
      eyes reappear a long way back.
          It fears fire, and you threw some at it.

      4 am, by a low fire. Time passed. There's a soft thump, and a sound remarkably
      like "oof."
          It dozed off in the middle of hopping.

      5 am, by a low fire. You listened. Thud. Thud. Thud. It is either your heart,
      or it isn't.
          It was hopping on the spot, to keep warm.

      You gave it the fright of its life, and also dinner. It weighs these up, and
      leaves a rather good fir cone on your pillow before it goes.
      """
  })
}

test "a creature that was frightened and never fed backs away" with scenarios {
  input = """
    listen
    bang the pans
    """
  with_game(() => {
    expect dialogue("--seed 1", input) == """
      --- 10 pm. The fire is high. What do you do? ---

      You hold your breath, and listen. Thud. Thud. Thud. It is either your heart,
      or it isn't.

      (That rules out 624. It could still be any of 336 creatures.)

      Time passes. There is a slow scratching, like a fingernail on a door.

      --- 11 pm. The fire is high. What do you do? ---

      You beat the frying pan on the kettle, and roar. Branches crack and splinter.
      It is moving very fast, and you can't tell where.

      (That rules out 180. It could still be any of 156 creatures.)

      --- Midnight. The fire is high. What do you do? ---

      Somehow, watched all the while, you fall asleep.

      --- Dawn ---

      The dark thins to gray, the gray to green, and there it is, blinking: the
      Least Flinching Sockhopper.

            .---------------.
            ( O O O O O O O )
            (      \\_/      )
            '______| |______'
                  (___)

      It is the size of a teapot, and it has seven eyes. It hops on one broad foot,
      eats nothing but socks, and is terribly afraid of loud noises.

      And all at once, the night makes sense.

      10 pm, by a high fire. You listened. Thud. Thud. Thud. It is either your
      heart, or it isn't.
          It was hopping on the spot, to keep warm.

      10 pm, by a high fire. Time passed. There is a slow scratching, like a
      fingernail on a door.
          It had an itch. With just the one foot, that means lying down first.

      11 pm, by a high fire. You made a din. Branches crack and splinter. It is
      moving very fast, and you can't tell where.
          It fears loud noises. It ran away, but it panicked and did so in a circle.

      It backs away into the trees, without taking an eye off you. Tonight it will
      tell the others about the things that it saw beside the fire, and none of them
      will sleep.
      """
  })
}
