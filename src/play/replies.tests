// Lines that can't be acted on get a reply, and take no time.
import server/scenarios
import ../testing/game { dialogue, with_game }

test "going away takes no time, but a bare Go away! makes a din" with scenarios {
  input = """
    We go away
    I go away
    let's go away
    Go away!
    quit
    """
  with_game(() => {
    expect dialogue("--seed 3", input) == """
      --- 10 pm. The fire is high. What do you do? ---

      Out there? With that? You think better of it.

      --- 10 pm. The fire is high. What do you do? ---

      Out there? With that? You think better of it.

      --- 10 pm. The fire is high. What do you do? ---

      Out there? With that? You think better of it.

      --- 10 pm. The fire is high. What do you do? ---

      You beat the frying pan on the kettle, and roar. You stop. Out in the trees,
      something beats the same rhythm back.

      (That rules out 672. It could still be any of 288 creatures.)

      Time passes. Something creaks, and stops, and creaks again.

      --- 11 pm. The fire is high. What do you do? ---

      You zip up the tent. Whatever it was, it will never have to decide.
      """
  })
}
