// A line that the storyteller isn't sure of is offered before an hour is spent on it.
import random
import server/scenarios
import ../testing/game { Scene, dialogue, scenes, transcript, with_game }
import ../testing/samples { Mix, all_actions, draw_actions, line_for }

test "a guess is offered, and no declines it" with scenarios {
  with_game(() => {
    expect dialogue("--seed 3", "build a trap\nno\nyes\nthrow it some bacon\nquit\n") == """
      --- 10 pm. The fire is high. What do you do? ---

      The storyteller heard: You fed the fire.
      Type yes if that's right, or say what you do instead.

      --- 10 pm. The fire is high. What do you do? ---

      Very wise. But what do you do instead?

      --- 10 pm. The fire is high. What do you do? ---

      The storyteller doesn't follow. Type help for some things to try.

      --- 10 pm. The fire is high. What do you do? ---

      You fling a rasher of bacon out past the edge of the light. You listen for it
      to land. It never lands.

      (That rules out 648. It could still be any of 312 creatures.)

      Time passes. Something creaks, and stops, and creaks again.

      --- 11 pm. The fire is high. What do you do? ---

      You zip up the tent. Whatever it was, it will never have to decide.
      """
  })
}

test "a new guess replaces the offer, and yes takes it once" with scenarios {
  with_game(() => {
    expect dialogue("--seed 3", "hide the bacon\ncount the marshmallows\nY\nyes\nquit\n") == """
      --- 10 pm. The fire is high. What do you do? ---

      The storyteller heard: You hid.
      Type yes if that's right, or say what you do instead.

      --- 10 pm. The fire is high. What do you do? ---

      The storyteller heard: You counted its eyes.
      Type yes if that's right, or say what you do instead.

      --- 10 pm. The fire is high. What do you do? ---

      You shade your face from the fire, and count. You count 2 eyes. You count
      again, to be sure: 2.

      (That rules out 640. It could still be any of 320 creatures.)

      Time passes. Something creaks, and stops, and creaks again.

      --- 11 pm. The fire is high. What do you do? ---

      The storyteller doesn't follow. Type help for some things to try.

      --- 11 pm. The fire is high. What do you do? ---

      You zip up the tent. Whatever it was, it will never have to decide.
      """
  })
}

test "a question with no topic is offered, and thinking drops the offer" with scenarios {
  with_game(() => {
    expect dialogue("--seed 3", "can you fly?\nthink\nyes\nquit\n") == """
      --- 10 pm. The fire is high. What do you do? ---

      The storyteller heard: You shouted, "Did you hear me?"
      Type yes if that's right, or say what you do instead.

      --- 10 pm. The fire is high. What do you do? ---

      For all that you know so far:
        It's the size of a teapot or a sheepdog or a pony or a haystack.
        It has two or three or seven eyes.
        It prowls or hops or slithers or climbs.
        It eats meat or sweets or socks or spoons or embers.
        It fears fire or loud noises or the dark or being alone.

      --- 10 pm. The fire is high. What do you do? ---

      The storyteller doesn't follow. Type help for some things to try.

      --- 10 pm. The fire is high. What do you do? ---

      You zip up the tent. Whatever it was, it will never have to decide.
      """
  })
}

test "the end of the input drops an offer" with scenarios {
  with_game(() => {
    expect scenes(transcript("--seed 3", "build a trap"))[1..] == scenes(transcript("--seed 3", ""))
  })
}

test "asking whether it likes the dark is offered as a question of fear" with scenarios {
  input = """
    Do you eat socks?
    Do you hop?
    Do you like the dark?
    no
    Do you like fire?
    Does it like noise?
    yes
    Do you mind the dark?
    Do you like socks?
    quit
    """
  with_game(() => {
    expect dialogue("--seed 3", input) == """
      --- 10 pm. The fire is high. What do you do? ---

      "Do you eat socks?" you shout. "Knock once for yes, twice for no!" A knock. A
      long, long wait. Another. No.

      (That rules out 192. It could still be any of 768 creatures.)

      Time passes. There is a slow scratching, like a fingernail on a door.

      --- 11 pm. The fire is high. What do you do? ---

      "Do you hop?" you shout. "Knock once for yes, twice for no!" A knock. A long,
      long wait. Another. No.

      (That rules out 192. It could still be any of 576 creatures.)

      --- Midnight. The fire is high. What do you do? ---

      The storyteller heard: You shouted, "Are you afraid of the dark?"
      Type yes if that's right, or say what you do instead.

      --- Midnight. The fire is high. What do you do? ---

      Very wise. But what do you do instead?

      --- Midnight. The fire is high. What do you do? ---

      The storyteller heard: You shouted, "Are you afraid of fire?"
      Type yes if that's right, or say what you do instead.

      --- Midnight. The fire is high. What do you do? ---

      The storyteller heard: You shouted, "Are you afraid of loud noises?"
      Type yes if that's right, or say what you do instead.

      --- Midnight. The fire is high. What do you do? ---

      "Are you afraid of loud noises?" you shout. "Knock once for yes, twice for
      no!" One quick, eager knock. Yes.

      (That rules out 432. It could still be any of 144 creatures.)

      --- 1 am. The fire is low. What do you do? ---

      "Are you afraid of the dark?" you shout. "Knock once for yes, twice for no!" A
      knock. A long, long wait. Another. No.

      (It could still be any of 144 creatures.)

      Time passes. A scream splits the wood from end to end, and is cut off short.

      --- 2 am. The fire is low. What do you do? ---

      "Do you eat socks?" you shout. "Knock once for yes, twice for no!" A knock. A
      long, long wait. Another. No.

      (It could still be any of 144 creatures.)

      --- 3 am. The fire is low. What do you do? ---

      You zip up the tent. Whatever it was, it will never have to decide.
      """
  })
}

test "a question about the campers is offered" with scenarios {
  input = """
    Can we eat the marshmallows?
    Can I climb up a tree?
    Can we attack it?
    no
    Can you climb?
    quit
    """
  with_game(() => {
    expect dialogue("--seed 3", input) == """
      --- 10 pm. The fire is high. What do you do? ---

      The storyteller heard: You shouted, "Do you eat sweets?"
      Type yes if that's right, or say what you do instead.

      --- 10 pm. The fire is high. What do you do? ---

      The storyteller heard: You shouted, "Do you climb?"
      Type yes if that's right, or say what you do instead.

      --- 10 pm. The fire is high. What do you do? ---

      The storyteller heard: You shouted, "Are you going to hurt us?"
      Type yes if that's right, or say what you do instead.

      --- 10 pm. The fire is high. What do you do? ---

      Very wise. But what do you do instead?

      --- 10 pm. The fire is high. What do you do? ---

      "Do you climb?" you shout. "Knock once for yes, twice for no!" A knock. A
      long, long wait. Another. No.

      (That rules out 240. It could still be any of 720 creatures.)

      Time passes. There is a slow scratching, like a fingernail on a door.

      --- 11 pm. The fire is high. What do you do? ---

      You zip up the tent. Whatever it was, it will never have to decide.
      """
  })
}

// Each is something that a player could add to a line, and that no action should swallow.
const strays = ["zzz", "a trap", "with Bo", "9", "бекон", "🥓"]

test "no hour is spent on a line with a stray word in it, wherever that is" with scenarios {
  words = line_for(each(all_actions())).words().map(word => copy word)
  var input = ""
  for stray in strays {
    for at in 0..=words.size {
      input.add("{words[..at].join(" ")} {stray} {words[at..].join(" ")}\n")
    }
  }

  with_game(() => { expect not transcript("", input).contains("--- 11 pm.") })
}

test "no hour is spent on a line that has words from two actions" with scenarios {
  first = line_for(each(all_actions()))
  var input = ""
  for second in all_actions().map(line_for) {
    if second.words().all(word => first.contains(word)) { continue }
    for joint in [" and ", ". "] { input.add("{first}{joint}{second}\n") }
  }

  with_game(() => { expect not transcript("", input).contains("--- 11 pm.") })
}

// What can be typed after an offer, before the campers get on with the night.
type Detour = decline | think | ignore

// Leaves out the scenes in which no time passed.
fn hours_and_dawn(story: Str) -> List<Scene> {
  scenes(story).filter(scene => {
    scene.heading == "--- Dawn ---" or scene.paragraphs.any(text => text.starts_with("("))
  })
}

test "offers change nothing, and yes does just what typing the action plainly does" (
  seed: u32,
  mix: Mix,
  draw: u64,
  guess_draw: u64,
  detours: [Detour; 8],
) with scenarios {
  actions = draw_actions(mix, random.new(draw))
  var input = ""
  for at, guess in draw_actions(mix, random.new(guess_draw)) {
    input.add("{line_for(guess)} zzz water\n")
    input.add(match detours[at] {
      :decline => "no\nyes\n"
      :think => "think\nyes\n"
      :ignore => ""
    })

    input.add("{line_for(actions[at])} zzz water\nyes\nyes\n")
  }

  with_game(() => {
    arguments = "--seed {seed} Ann Bo Cy"
    story = transcript(arguments, input)
    expect story.count("The storyteller heard:") == 16
    expect hours_and_dawn(story) == scenes(transcript(arguments, actions.map(line_for).join("\n")))
  })
}

test "a line with two things in it is offered, but a greeting may lead into a question"
    with scenarios {
  input = """
    wait, throw the bacon
    yes please
    sing, then throw the bacon
     Yes! 
    Hello, are you hungry?
    What do the eyes want?
    How many eyes do you have?
    quit
    """
  with_game(() => {
    expect dialogue("--seed 6", input) == """
      --- 10 pm. The fire is high. What do you do? ---

      The storyteller heard: You threw the bacon.
      Type yes if that's right, or say what you do instead.

      --- 10 pm. The fire is high. What do you do? ---

      The storyteller doesn't follow. Type help for some things to try.

      --- 10 pm. The fire is high. What do you do? ---

      The storyteller heard: You sang.
      Type yes if that's right, or say what you do instead.

      --- 10 pm. The fire is high. What do you do? ---

      You start a song. It comes out higher than you meant it to. A howl rises over
      the second verse, and goes on long after you've stopped.

      (That rules out 480. It could still be any of 480 creatures.)

      Time passes. There is a slow scratching, like a fingernail on a door.

      --- 11 pm. The fire is high. What do you do? ---

      "Are you hungry?" you shout. A growl rolls out of the trees. You feel it in
      your back teeth.

      (That rules out 192. It could still be any of 288 creatures.)

      --- Midnight. The fire is high. What do you do? ---

      "What do you want?" you shout. The eyes travel slowly over the camp, and come
      to rest on you.

      (That rules out 48. It could still be any of 240 creatures.)

      --- 1 am. The fire is low. What do you do? ---

      You shade your face from the fire, and count. You count 7 eyes. You count
      again, to be sure: 7.

      (That rules out 136. It could still be any of 104 creatures.)

      Time passes. You hear digging. It goes on for about as long as a grave would
      take.

      --- 2 am. The fire is low. What do you do? ---

      You zip up the tent. Whatever it was, it will never have to decide.
      """
  })
}
