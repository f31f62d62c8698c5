// Lines that can't be acted on get a reply, and take no time.
import server/scenarios
import ../testing/game { dialogue, with_game }

test "going away takes no time, but a bare Go away! makes a din" with scenarios {
  input = """
    We go away
    I go away
    let's go away
    Go away!
    quit
    """
  with_game(() => {
    expect dialogue("--seed 3", input) == """
      --- 10 pm. The fire is high. What do you do? ---

      Out there? With that? You think better of it.

      --- 10 pm. The fire is high. What do you do? ---

      Out there? With that? You think better of it.

      --- 10 pm. The fire is high. What do you do? ---

      Out there? With that? You think better of it.

      --- 10 pm. The fire is high. What do you do? ---

      You beat the frying pan on the kettle, and roar. You stop. Out in the trees,
      something beats the same rhythm back.

      (That rules out 672. It could still be any of 288 creatures.)

      Time passes. Something creaks, and stops, and creaks again.

      --- 11 pm. The fire is high. What do you do? ---

      You zip up the tent. Whatever it was, it will never have to decide.
      """
  })
}

test "help, and a line that can't be acted on, take no time" with scenarios {
  input = """
    help

    throw the tent
    shout a question
    study it
    don't sing
    look away
    run
    quit
    """
  with_game(() => {
    expect dialogue("--seed 3", input) == """
      --- 10 pm. The fire is high. What do you do? ---

      Say what you do, in your own words. Each thing you try takes an hour.
        throw     bacon, a marshmallow, a sock, a spoon, an ember, a crust, a stone
        ask       Who's there? What do you want? Are you big? Do you climb?
                  Do you eat socks? Are you afraid of the dark? ...
        study it  count its eyes, look, listen, shine the flashlight, go closer
        or        sing, bang the pans, hide, stoke the fire, bank the fire
      These take no time: think (go over the clues), help, sleep (skip to dawn),
      and quit (never find out).
      You can also bet on what it is: I bet it hops. Early bets win the most.

      --- 10 pm. The fire is high. What do you do? ---

      Say what you do, in your own words. Each thing you try takes an hour.
        throw     bacon, a marshmallow, a sock, a spoon, an ember, a crust, a stone
        ask       Who's there? What do you want? Are you big? Do you climb?
                  Do you eat socks? Are you afraid of the dark? ...
        study it  count its eyes, look, listen, shine the flashlight, go closer
        or        sing, bang the pans, hide, stoke the fire, bank the fire
      These take no time: think (go over the clues), help, sleep (skip to dawn),
      and quit (never find out).
      You can also bet on what it is: I bet it hops. Early bets win the most.

      --- 10 pm. The fire is high. What do you do? ---

      You have bacon, marshmallows, socks, spoons, embers, crusts and stones. Throw
      which?

      --- 10 pm. The fire is high. What do you do? ---

      Go on, then. Type the question, just as you would shout it.

      --- 10 pm. The fire is high. What do you do? ---

      The storyteller doesn't follow. Type help for some things to try.

      --- 10 pm. The fire is high. What do you do? ---

      Very wise. But what do you do instead?

      --- 10 pm. The fire is high. What do you do? ---

      Very wise. But what do you do instead?

      --- 10 pm. The fire is high. What do you do? ---

      Out there? With that? You think better of it.

      --- 10 pm. The fire is high. What do you do? ---

      You zip up the tent. Whatever it was, it will never have to decide.
      """
  })
}
