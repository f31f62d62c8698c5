// Placing, refusing and settling bets, each shown by a night as it's printed.
import server/scenarios
import ../testing/game { dialogue, with_game }

test "a bet names one trait, takes no time, and is a friend's only one on that part"
    with scenarios {
  input = """
    bet
    I bet it doesn't hop
    I bet it hops and it eats socks
    I bet it's a bear
    build a trap
    PAT BETS IT CLIMBS
    yes
    bet it prowls
    Bo bets it climbs
    quit
    """
  with_game(() => {
    expect dialogue("--seed 3 Pat Bo", input) == """
      --- 10 pm. The fire is high. Pat, what do you do? ---

      Bet on one thing that think lists, as in: I bet it hops.

      --- 10 pm. The fire is high. Pat, what do you do? ---

      Bet on one thing that think lists, as in: I bet it hops.

      --- 10 pm. The fire is high. Pat, what do you do? ---

      Bet on one thing that think lists, as in: I bet it hops.

      --- 10 pm. The fire is high. Pat, what do you do? ---

      Bet on one thing that think lists, as in: I bet it hops.

      --- 10 pm. The fire is high. Pat, what do you do? ---

      The storyteller heard: You fed the fire.
      Type yes if that's right, or say what you do instead.

      --- 10 pm. The fire is high. Pat, what do you do? ---

      Pat bets that it climbs. That's worth 4 marshmallows.

      --- 10 pm. The fire is high. Pat, what do you do? ---

      The storyteller doesn't follow. Type help for some things to try.

      --- 10 pm. The fire is high. Pat, what do you do? ---

      Pat has already bet that it climbs.

      --- 10 pm. The fire is high. Pat, what do you do? ---

      Bo bets that it climbs. That's worth 4 marshmallows.

      --- 10 pm. The fire is high. Pat, what do you do? ---

      You zip up the tent. Whatever it was, it will never have to decide.
      """
  })
}

test "friends bet out of turn, and an hour settles their bets before its noise" with scenarios {
  input = """
    Bo bets that it is afraid of the dark
    I bet it has two eyes
    Bo: I bet it has seven eyes
    count its eyes
    we bet it hops
    think
    quit
    """
  with_game(() => {
    expect dialogue("--seed 3 Ann Bo", input) == """
      --- 10 pm. The fire is high. Ann, what do you do? ---

      Bo bets that it fears the dark. That's worth 4 marshmallows.

      --- 10 pm. The fire is high. Ann, what do you do? ---

      Ann bets that it has two eyes. That's worth 3 marshmallows.

      --- 10 pm. The fire is high. Ann, what do you do? ---

      Bo bets that it has seven eyes. That's worth 3 marshmallows.

      --- 10 pm. The fire is high. Ann, what do you do? ---

      You shade your face from the fire, and count. You count 2 eyes. You count
      again, to be sure: 2.

      (That rules out 640. It could still be any of 320 creatures.)

      Ann wins 3 marshmallows: it has two eyes.
      Bo loses the bet that it has seven eyes.

      Time passes. Something creaks, and stops, and creaks again.

      --- 11 pm. The fire is high. Bo, what do you do? ---

      Bo bets that it hops. That's worth 4 marshmallows.

      --- 11 pm. The fire is high. Bo, what do you do? ---

      10 pm, by a high fire. You counted its eyes. You count 2 eyes. You count
      again, to be sure: 2.

      10 pm, by a high fire. Time passed. Something creaks, and stops, and creaks
      again.

      For all that you know so far:
        It's the size of a teapot or a sheepdog or a pony or a haystack.
        It has two eyes.
        It prowls or hops or slithers or climbs.
        It eats meat or sweets or socks or spoons or embers.
        It fears fire or loud noises or the dark or being alone.

      The bets:
        Bo bet that it fears the dark, for 4: open.
        Ann bet that it has two eyes, for 3: won.
        Bo bet that it has seven eyes, for 3: lost.
        Bo bet that it hops, for 4: open.

      --- 11 pm. The fire is high. Bo, what do you do? ---

      You zip up the tent. Whatever it was, it will never have to decide.
      """
  })
}

test "a bet is refused after a lost one, or if the clues have decided it" with scenarios {
  input = """
    I bet it eats meat
    throw the bacon
    I bet it eats socks
    stoke the fire
    bank the fire
    I bet it fears fire
    I bet it fears the dark
    quit
    """
  with_game(() => {
    expect dialogue("--seed 3", input) == """
      --- 10 pm. The fire is high. What do you do? ---

      You bet that it eats meat. That's worth 5 marshmallows.

      --- 10 pm. The fire is high. What do you do? ---

      You fling a rasher of bacon out past the edge of the light. You listen for it
      to land. It never lands.

      (That rules out 648. It could still be any of 312 creatures.)

      You lose the bet that it eats meat.

      Time passes. Something creaks, and stops, and creaks again.

      --- 11 pm. The fire is high. What do you do? ---

      You have already bet that it eats meat.

      --- 11 pm. The fire is high. What do you do? ---

      You heap on wood, and the flames leap up. Fire is meant to keep things away.
      The eyes come closer.

      (That rules out 180. It could still be any of 132 creatures.)

      --- Midnight. The fire is high. What do you do? ---

      You rake ash over the coals, and the dark takes a step closer. When you can
      see again, the eyes are just across the fire from you.

      (That rules out 60. It could still be any of 72 creatures.)

      --- 1 am. The fire is low. What do you do? ---

      That can't be. Remember this?
      11 pm, by a high fire. You fed the fire. Fire is meant to keep things away.
      The eyes come closer.

      --- 1 am. The fire is low. What do you do? ---

      That much is certain already.

      --- 1 am. The fire is low. What do you do? ---

      You zip up the tent. Whatever it was, it will never have to decide.
      """
  })
}

test "a lone player's open bets are settled after sleep" with scenarios {
  input = """
    I bet it eats socks
    bet it has 3 eyes!
    throw the bacon
    I bet it is the size of a pony.
    Do you eat socks?
    think
    sleep
    """
  with_game(() => {
    expect dialogue("--seed 3", input) == """
      --- 10 pm. The fire is high. What do you do? ---

      You bet that it eats socks. That's worth 5 marshmallows.

      --- 10 pm. The fire is high. What do you do? ---

      You bet that it has three eyes. That's worth 3 marshmallows.

      --- 10 pm. The fire is high. What do you do? ---

      You fling a rasher of bacon out past the edge of the light. You listen for it
      to land. It never lands.

      (That rules out 648. It could still be any of 312 creatures.)

      Time passes. Something creaks, and stops, and creaks again.

      --- 11 pm. The fire is high. What do you do? ---

      You bet that it's the size of a pony. That's worth 4 marshmallows.

      --- 11 pm. The fire is high. What do you do? ---

      "Do you eat socks?" you shout. "Knock once for yes, twice for no!" A knock. A
      long, long wait. Another. No.

      (That rules out 78. It could still be any of 234 creatures.)

      You lose the bet that it eats socks.

      --- Midnight. The fire is high. What do you do? ---

      10 pm, by a high fire. You threw the bacon. You listen for it to land. It
      never lands.

      10 pm, by a high fire. Time passed. Something creaks, and stops, and creaks
      again.

      11 pm, by a high fire. You shouted, "Do you eat socks?" A knock. A long, long
      wait. Another. No.

      For all that you know so far:
        It's the size of a teapot or a sheepdog or a pony or a haystack.
        It has two or three or seven eyes.
        It prowls or hops or slithers or climbs.
        It eats sweets or spoons or embers.
        It fears fire or loud noises or the dark or being alone.

      The bets:
        You bet that it eats socks, for 5: lost.
        You bet that it has three eyes, for 3: open.
        You bet that it's the size of a pony, for 4: open.

      --- Midnight. The fire is high. What do you do? ---

      Somehow, watched all the while, you fall asleep.

      --- Dawn ---

      The dark thins to gray, the gray to green, and there it is, blinking: the
      Common Lonesome Spoonprowler.

            .^-----------------^.
            (   O O O O O O O   )
            (        \\_/        )
            (                   )
            'UU_______________UU'

      It is the size of a sheepdog, and it has seven eyes. It prowls on four soft
      feet, eats nothing but spoons, and is terribly afraid of being alone.

      And all at once, the night makes sense.

      10 pm, by a high fire. You threw the bacon. You listen for it to land. It
      never lands.
          With seven eyes it never misses a catch. It had no idea what to do next.

      10 pm, by a high fire. Time passed. Something creaks, and stops, and creaks
      again.
          It was trying out your spare camp chair, which it just fits.

      11 pm, by a high fire. You shouted, "Do you eat socks?" A knock. A long, long
      wait. Another. No.
          It was proud to know the answer: it eats spoons.

      It gives the camp one last look, in case of spoons. Then it nods to you, as
      one does to a neighbor, and goes home to bed.

      The bets:
        You bet that it eats socks, for 5: lost.
        You bet that it has three eyes, for 3: lost.
        You bet that it's the size of a pony, for 4: lost.

      Marshmallows won: 0.
      """
  })
}

test "a name that's given twice is one friend, and ties go in the order of turns" with scenarios {
  input = """
    Bo bets it has two eyes
    ANN bets it has two eyes
    count its eyes
    I bet it has three eyes
    Cy bets it has seven eyes
    """
  with_game(() => {
    expect dialogue("--seed 3 Cy Ann Bo ann", input) == """
      --- 10 pm. The fire is high. Cy, what do you do? ---

      Bo bets that it has two eyes. That's worth 3 marshmallows.

      --- 10 pm. The fire is high. Cy, what do you do? ---

      Ann bets that it has two eyes. That's worth 3 marshmallows.

      --- 10 pm. The fire is high. Cy, what do you do? ---

      You shade your face from the fire, and count. You count 2 eyes. You count
      again, to be sure: 2.

      (That rules out 640. It could still be any of 320 creatures.)

      Bo wins 3 marshmallows: it has two eyes.
      Ann wins 3 marshmallows: it has two eyes.

      Time passes. Something creaks, and stops, and creaks again.

      --- 11 pm. The fire is high. Ann, what do you do? ---

      Ann has already bet that it has two eyes.

      --- 11 pm. The fire is high. Ann, what do you do? ---

      That can't be. Remember this?
      10 pm, by a high fire. You counted its eyes. You count 2 eyes. You count
      again, to be sure: 2.

      --- 11 pm. The fire is high. Ann, what do you do? ---

      Somehow, watched all the while, you fall asleep.

      --- Dawn ---

      The dark thins to gray, the gray to green, and there it is, blinking: the
      Greater Flinching Sugarprowler.

            .^-----------^.
            (     O O     )
            (     \\_/     )
            (             )
            (             )
            'UU_________UU'

      It is the size of a pony, and it has two eyes. It prowls on four soft feet,
      eats nothing but sweets, and is terribly afraid of loud noises.

      And all at once, the night makes sense.

      10 pm, by a high fire. You counted its eyes. You count 2 eyes. You count
      again, to be sure: 2.
          You counted right. It has two, and it is vain about them.

      10 pm, by a high fire. Time passed. Something creaks, and stops, and creaks
      again.
          It was leaning its weight on a birch, and trying to look casual.

      It gives the camp one last look, in case of sweets. Then it nods to you, as
      one does to a neighbor, and goes home to bed.

      The bets:
        Bo bet that it has two eyes, for 3: won.
        Ann bet that it has two eyes, for 3: won.

      Marshmallows won: Ann 3, Bo 3, Cy 0.
      """
  })
}

test "a bet stays open while only harmful creatures could win it" with scenarios {
  input = """
    I bet it eats meat
    Are you big?
    think
    sleep
    """
  with_game(() => {
    expect dialogue("--seed 3", input) == """
      --- 10 pm. The fire is high. What do you do? ---

      You bet that it eats meat. That's worth 5 marshmallows.

      --- 10 pm. The fire is high. What do you do? ---

      "Are you bigger than I am?" you shout. "Knock once for yes, twice for no!" One
      knock, slow and heavy. Yes.

      (That rules out 480. It could still be any of 480 creatures.)

      Time passes. There is a slow scratching, like a fingernail on a door.

      --- 11 pm. The fire is high. What do you do? ---

      10 pm, by a high fire. You shouted, "Are you bigger than I am?" One knock,
      slow and heavy. Yes.

      10 pm, by a high fire. Time passed. There is a slow scratching, like a
      fingernail on a door.

      For all that you know so far:
        It's the size of a pony or a haystack.
        It has two or three or seven eyes.
        It prowls or hops or slithers or climbs.
        It eats meat or sweets or socks or spoons or embers.
        It fears fire or loud noises or the dark or being alone.

      The bets:
        You bet that it eats meat, for 5: open.

      --- 11 pm. The fire is high. What do you do? ---

      Somehow, watched all the while, you fall asleep.

      --- Dawn ---

      The dark thins to gray, the gray to green, and there it is, blinking: the
      Greater Lonesome Sockslinker.

            .-----------------------.
            (     O O O O O O O     )
            (          \\_/          )
            (                       )
            (                       )
            '~~~~~~~~~~~~~~~~~~~~~~~'

      It is the size of a pony, and it has seven eyes. It slithers on its belly,
      eats nothing but socks, and is terribly afraid of being alone.

      And all at once, the night makes sense.

      10 pm, by a high fire. You shouted, "Are you bigger than I am?" One knock,
      slow and heavy. Yes.
          It was proud to know the answer: it is the size of a pony.

      10 pm, by a high fire. Time passed. There is a slow scratching, like a
      fingernail on a door.
          It slithers, so when it has an itch, it has to go and find a stump.

      It gives the camp one last look, in case of socks. Then it nods to you, as one
      does to a neighbor, and goes home to bed.

      The bets:
        You bet that it eats meat, for 5: lost.

      Marshmallows won: 0.
      """
  })
}

test "the last hour's bets are announced, and dawn settles the rest" with scenarios {
  input = """
    I bet it slithers
    Bo bets it eats spoons
    Cy bets it fears fire
    Do you hop?
    Do you eat socks?
    Cy bets it eats embers
    Do you climb?
    Bo bets it prowls
    sing
    throw a spoon
    Ann bets it has seven eyes
    Do you prowl?
    look
    count its eyes
    """
  with_game(() => {
    expect dialogue("--seed 5 Ann Bo Cy", input) == """
      --- 10 pm. The fire is high. Ann, what do you do? ---

      Ann bets that it slithers. That's worth 4 marshmallows.

      --- 10 pm. The fire is high. Ann, what do you do? ---

      Bo bets that it eats spoons. That's worth 5 marshmallows.

      --- 10 pm. The fire is high. Ann, what do you do? ---

      Cy bets that it fears fire. That's worth 4 marshmallows.

      --- 10 pm. The fire is high. Ann, what do you do? ---

      "Do you hop?" you shout. "Knock once for yes, twice for no!" A knock. A long,
      long wait. Another. No.

      (That rules out 240. It could still be any of 720 creatures.)

      Time passes. There is a slow scratching, like a fingernail on a door.

      --- 11 pm. The fire is high. Bo, what do you do? ---

      "Do you eat socks?" you shout. "Knock once for yes, twice for no!" A knock. A
      long, long wait. Another. No.

      (That rules out 144. It could still be any of 576 creatures.)

      --- Midnight. The fire is high. Cy, what do you do? ---

      Cy bets that it eats embers. That's worth 4 marshmallows.

      --- Midnight. The fire is high. Cy, what do you do? ---

      "Do you climb?" you shout. "Knock once for yes, twice for no!" One knock, slow
      and heavy. Yes.

      (That rules out 384. It could still be any of 192 creatures.)

      Ann loses the bet that it slithers.

      --- 1 am. The fire is low. Ann, what do you do? ---

      That can't be. Remember this?
      Midnight, by a high fire. You shouted, "Do you climb?" One knock, slow and
      heavy. Yes.

      --- 1 am. The fire is low. Ann, what do you do? ---

      You start a song. It comes out higher than you meant it to. A howl rises over
      the second verse, and goes on long after you've stopped.

      (That rules out 96. It could still be any of 96 creatures.)

      Time passes. You hear digging. It goes on for about as long as a grave would
      take.

      --- 2 am. The fire is low. Bo, what do you do? ---

      You send a tin spoon spinning into the trees. Metal shrieks on something hard.
      It sounds like a blade being sharpened.

      (That rules out 60. It could still be any of 36 creatures.)

      --- 3 am. The fire is low. Cy, what do you do? ---

      Ann bets that it has seven eyes. That's worth 3 marshmallows.

      --- 3 am. The fire is low. Cy, what do you do? ---

      "Do you prowl?" you shout. "Knock once for yes, twice for no!" A knock. A
      long, long wait. Another. No. Still, it has had all night to get you, and here
      you are.

      (It could still be any of 36 creatures.)

      --- 4 am. The fire is low. Ann, what do you do? ---

      You stare into the dark until it starts to have edges. There is a shape behind
      the eyes. It goes up, and up. But the stars are thinning, and you find that
      you're more curious than afraid.

      (It could still be any of 36 creatures.)

      Time passes. Something croons a few wandering notes, over and over, to itself.

      --- 5 am. The fire is low. Bo, what do you do? ---

      You shade your face from the fire, and count. You count 3 eyes. You count
      again, to be sure: 3. A few hours ago, that would have frozen your blood. Now
      you almost smile.

      (That rules out 28. It could still be any of 8 creatures.)

      Bo wins 5 marshmallows: it eats spoons.
      Cy loses the bet that it eats embers.
      Ann loses the bet that it has seven eyes.

      --- Dawn ---

      The dark thins to gray, the gray to green, and there it is, blinking: the
      Greater Flame-Shy Spoondangler.

            ========@========
            .-------|-------.
            (     O O O     )
            (      \\_/      )
            (               )
            (               )
            '_______________'

      It is the size of a pony, and it has three eyes. It climbs from tree to tree,
      eats nothing but spoons, and is terribly afraid of fire.

      And all at once, the night makes sense.

      10 pm, by a high fire. You shouted, "Do you hop?" A knock. A long, long wait.
      Another. No.
          It was proud to know the answer: it climbs from tree to tree.

      10 pm, by a high fire. Time passed. There is a slow scratching, like a
      fingernail on a door.
          It was sliding down its tree, very gradually, and hoping that nobody would
          notice.

      11 pm, by a high fire. You shouted, "Do you eat socks?" A knock. A long, long
      wait. Another. No.
          It was proud to know the answer: it eats spoons.

      Midnight, by a high fire. You shouted, "Do you climb?" One knock, slow and
      heavy. Yes.
          It was proud to know the answer: it climbs from tree to tree.

      1 am, by a low fire. You sang. A howl rises over the second verse, and goes on
      long after you've stopped.
          It was joining in. With its big lungs, it can hold a note, though not a
          tune.

      1 am, by a low fire. Time passed. You hear digging. It goes on for about as
      long as a grave would take.
          It loves spoons, and had heard that metal comes out of the ground.

      2 am, by a low fire. You threw a spoon. Metal shrieks on something hard. It
      sounds like a blade being sharpened.
          It loves spoons. It starts at the handle, and saves the bowl for last.

      3 am, by a low fire. You shouted, "Do you prowl?" A knock. A long, long wait.
      Another. No.
          It was proud to know the answer: it climbs from tree to tree.

      4 am, by a low fire. You looked. There is a shape behind the eyes. It goes up,
      and up.
          Most of that was its tree.

      4 am, by a low fire. Time passed. Something croons a few wandering notes, over
      and over, to itself.
          It sings when it's feeling braver. That one is about spoons.

      5 am, by a low fire. You counted its eyes. You count 3 eyes. You count again,
      to be sure: 3.
          You counted right. It has three, and it is vain about them.

      You gave it just what it likes best. It follows you all the way back to the
      road, and is very hard to explain to the bus driver.

      The bets:
        Ann bet that it slithers, for 4: lost.
        Bo bet that it eats spoons, for 5: won.
        Cy bet that it fears fire, for 4: won.
        Cy bet that it eats embers, for 4: lost.
        Ann bet that it has seven eyes, for 3: lost.

      Marshmallows won: Bo 5, Cy 4, Ann 0.
      """
  })
}
