import server/scenarios
import ./main { dialogue, with_game }

test "a bet names one trait, takes no time, and is a friend's only one on that part"
    with scenarios {
  input = """
    bet
    I bet it doesn't hop
    I bet it hops and it eats socks
    I bet it's a bear
    build a trap
    PAT BETS IT CLIMBS
    yes
    bet it prowls
    Bo bets it climbs
    quit
    """
  with_game(() => {
    expect dialogue("--seed 3 Pat Bo", input) == """
      --- 10 pm. The fire is high. Pat, what do you do? ---

      Bet on one thing that think lists, as in: I bet it hops.

      --- 10 pm. The fire is high. Pat, what do you do? ---

      Bet on one thing that think lists, as in: I bet it hops.

      --- 10 pm. The fire is high. Pat, what do you do? ---

      Bet on one thing that think lists, as in: I bet it hops.

      --- 10 pm. The fire is high. Pat, what do you do? ---

      Bet on one thing that think lists, as in: I bet it hops.

      --- 10 pm. The fire is high. Pat, what do you do? ---

      The storyteller heard: You fed the fire.
      Type yes if that's right, or say what you do instead.

      --- 10 pm. The fire is high. Pat, what do you do? ---

      Pat bets that it climbs. That's worth 4 marshmallows.

      --- 10 pm. The fire is high. Pat, what do you do? ---

      The storyteller doesn't follow. Type help for some things to try.

      --- 10 pm. The fire is high. Pat, what do you do? ---

      Pat has already bet that it climbs.

      --- 10 pm. The fire is high. Pat, what do you do? ---

      Bo bets that it climbs. That's worth 4 marshmallows.

      --- 10 pm. The fire is high. Pat, what do you do? ---

      You zip up the tent. Whatever it was, it will never have to decide.
      """
  })
}
