// Tending the fire, and how clues go by its state.
import server/scenarios
import ../testing/game { dialogue, scenes, transcript, with_game }

test "the fire can be tended, and banked down" with scenarios {
  with_game(() => {
    expect dialogue("--seed 2", "tend the fire\nbank it down\nquit\n") == """
      --- 10 pm. The fire is high. What do you do? ---

      You heap on wood, and the flames leap up. Fire is meant to keep things away.
      The eyes come closer.

      (That rules out 528. It could still be any of 432 creatures.)

      Time passes. Something creaks, and stops, and creaks again.

      --- 11 pm. The fire is high. What do you do? ---

      You rake ash over the coals, and the dark takes a step closer. A thin keening
      starts up, right at the top of your hearing.

      (That rules out 304. It could still be any of 128 creatures.)

      --- Midnight. The fire is low. What do you do? ---

      You zip up the tent. Whatever it was, it will never have to decide.
      """
  })
}

test "a noise is recalled under the fire that its hour's prompt showed" with scenarios {
  with_game(() => {
    [dusk, thinking, _, dawn] = scenes(transcript("", "bank the fire\nthink\n"))
      else panic("there are three prompts before dawn")
    expect dusk.fire() == :high and thinking.fire() == :low
    expect thinking.paragraphs[1].starts_with("10 pm, by a high fire. Time passed.")
    expect dawn.paragraphs[5].starts_with("10 pm, by a high fire. Time passed.")
  })
}

test "a look goes just as before only when the fire is as it was" with scenarios {
  input = """
    look
    bank the fire
    look
    stoke the fire
    look
    quit
    """
  with_game(() => {
    expect dialogue("--seed 4", input) == """
      --- 10 pm. The fire is high. What do you do? ---

      You stare into the dark until it starts to have edges. There is a shape behind
      the eyes. It goes up, and up.

      (That rules out 180. It could still be any of 780 creatures.)

      Time passes. Something creaks, and stops, and creaks again.

      --- 11 pm. The fire is high. What do you do? ---

      You rake ash over the coals, and the dark takes a step closer. A thin keening
      starts up, right at the top of your hearing.

      (That rules out 598. It could still be any of 182 creatures.)

      --- Midnight. The fire is low. What do you do? ---

      You stare into the dark until it starts to have edges. There is a shape behind
      the eyes. It goes up, and up.

      (That rules out 84. It could still be any of 98 creatures.)

      --- 1 am. The fire is low. What do you do? ---

      You heap on wood, and the flames leap up. Fire is meant to keep things away.
      The eyes come closer.

      (That rules out 48. It could still be any of 50 creatures.)

      Time passes. A scream splits the wood from end to end, and is cut off short.

      --- 2 am. The fire is high. What do you do? ---

      You stare into the dark until it starts to have edges. It goes just as before.
      There is a shape behind the eyes. It goes up, and up.

      (It could still be any of 50 creatures.)

      --- 3 am. The fire is high. What do you do? ---

      You zip up the tent. Whatever it was, it will never have to decide.
      """
  })
}

test "what's thrown on the fire tends it, and what's put out is bait" with scenarios {
  input = """
    throw a sock on the fire
    throw sand on the fire
    throw an ember on the fire
    put out some bacon
    throw it a scrap
    quit
    """
  with_game(() => {
    expect dialogue("--seed 2", input) == """
      --- 10 pm. The fire is high. What do you do? ---

      The storyteller doesn't follow. Type help for some things to try.

      --- 10 pm. The fire is high. What do you do? ---

      You rake ash over the coals, and the dark takes a step closer. When you can
      see again, the eyes are just across the fire from you.

      (That rules out 480. It could still be any of 480 creatures.)

      Time passes. Something creaks, and stops, and creaks again.

      --- 11 pm. The fire is low. What do you do? ---

      You heap on wood, and the flames leap up. The eyes shrink to slits, and
      there's a noise like a kettle.

      (That rules out 240. It could still be any of 240 creatures.)

      --- Midnight. The fire is high. What do you do? ---

      You fling a rasher of bacon out past the edge of the light. There is a wet
      snap, and then a long, slow crunching.

      (That rules out 120. It could still be any of 120 creatures.)

      --- 1 am. The fire is high. What do you do? ---

      You toss a crust of bread into the bracken. The bracken thrashes. It has gone
      straight past the bread, and toward you.

      (That rules out 72. It could still be any of 48 creatures.)

      Time passes. You hear digging. It goes on for about as long as a grave would
      take.

      --- 2 am. The fire is high. What do you do? ---

      You zip up the tent. Whatever it was, it will never have to decide.
      """
  })
}
