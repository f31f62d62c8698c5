// Tending the fire, and how clues go by its state.
import server/scenarios
import ../testing/game { dialogue, scenes, transcript, with_game }

test "the fire can be tended, and banked down" with scenarios {
  with_game(() => {
    expect dialogue("--seed 2", "tend the fire\nbank it down\nquit\n") == """
      --- 10 pm. The fire is high. What do you do? ---

      You heap on wood, and the flames leap up. Fire is meant to keep things away.
      The eyes come closer.

      (That rules out 528. It could still be any of 432 creatures.)

      Time passes. Something creaks, and stops, and creaks again.

      --- 11 pm. The fire is high. What do you do? ---

      You rake ash over the coals, and the dark takes a step closer. A thin keening
      starts up, right at the top of your hearing.

      (That rules out 304. It could still be any of 128 creatures.)

      --- Midnight. The fire is low. What do you do? ---

      You zip up the tent. Whatever it was, it will never have to decide.
      """
  })
}

test "a noise is recalled under the fire that its hour's prompt showed" with scenarios {
  with_game(() => {
    [dusk, thinking, _, dawn] = scenes(transcript("", "bank the fire\nthink\n"))
      else panic("there are three prompts before dawn")
    expect dusk.fire() == :high and thinking.fire() == :low
    expect thinking.paragraphs[1].starts_with("10 pm, by a high fire. Time passed.")
    expect dawn.paragraphs[5].starts_with("10 pm, by a high fire. Time passed.")
  })
}
