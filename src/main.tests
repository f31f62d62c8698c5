import server/scenarios { becomes_true, run_command, start_command }
import ./creature
import ./fire { Fire }
import ./noises { Noise }
import ./trials { Action, Trial, all_actions }

fn with_game(scene: fn()) { scenarios.run(main, autostart: false, scene) }

fn transcript(arguments: Str, input: Str) -> Text {
  outcome = run_command(arguments, input: input)
  expect outcome.exit_code == 0 and outcome.stderr == ""
  outcome.stdout
}

test "the night lasts eight actions, and other lines take no time" with scenarios {
  with_game(() => {
    story = transcript("", "help\nxyzzy\n" + "count\n".repeat(12))
    expect story.count("--- 10 pm.") == 3
    expect story.count("You shade your face") == 8
    expect story.count("It goes just as before") == 6  // The first by a low fire is a new test.
    expect story.contains("--- Dawn ---") and not story.contains("fall asleep")
  })
}

test "sleeping, or the end of the input, brings dawn" with scenarios {
  input = each("sleep\ncount\n", "")
  with_game(() => {
    story = transcript("", input)
    expect story.contains("fall asleep") and story.contains("--- Dawn ---")
    expect not story.contains("You count")
  })
}

test "quitting reveals nothing" with scenarios {
  with_game(() => { expect not transcript("", "count\nquit\n").contains("Dawn") })
}

test "a seed repeats its story" with scenarios {
  with_game(() => {
    input = "throw bacon\ncount\n"
    expect transcript("--seed 7", input) == transcript("--seed 7", input)
    expect transcript("--seed 7", input) != transcript("--seed 8", input)
    expect run_command("--seed -1").exit_code == 2
  })
}

test "each line is answered before the next is typed" with scenarios {
  with_game(() => {
    game = start_command("")
    expect becomes_true(1s, () => game.stdout().contains("--- 10 pm."))
    game.type_text("throw a sock\n")
    expect becomes_true(1s, () => game.stdout().contains("--- 11 pm."))
    game.close_input()
    expect game.wait_for_exit(1s) == 0
  })
}

test "friends take turns, and thinking doesn't use one up" with scenarios {
  with_game(() => {
    prompts =
      transcript("Ann Bo", "count\nthink\ncount\n").lines().filter(line => line.contains("what do"))
    expect prompts == [
      "--- 10 pm. The fire is high. Ann, what do you do? ---",
      "--- 11 pm. The fire is high. Bo, what do you do? ---",
      "--- 11 pm. The fire is high. Bo, what do you do? ---",
      "--- Midnight. The fire is high. Ann, what do you do? ---",
    ]
  })
}

fn line_for(action: Action) -> Text {
  match action {
    :count_eyes => "count"
    :throw(scrap) => "throw {scrap.noun}"
    :ask(question) => question.wording()
    :deed(:shine) => "shine the flashlight"
    :deed(:approach) => "go closer"
    :deed(deed) => deed.name
    :overhear(_) => panic("a noise can't be typed")
  }
}

// This goes by the printed page alone, as a suspicious player would.
test "the creature at dawn did all that was printed, and all of it is explained" (
  seed: u32,
  picks: [u8; 8],
) with scenarios {
  choices = all_actions()
  actions = picks.map(pick => choices[Int(pick) % choices.size])
  with_game(() => {
    story = transcript("--seed {seed}", actions.map(line_for).join("\n"))
    (dark, some(light)) =
      story.words().list().join(" ").cut_text("--- Dawn ---") else panic("dawn didn't come")
    [beast] = creature.all().filter(beast => light.contains(beast.description()))
      else panic("dawn should describe one creature")

    var explained = 0
    for at, action in actions {
      // The first piece is the opening, and then each hour has a prompt and what came of it.
      pieces = dark.split_text("---").list()
      (prompt, told) = (pieces[2 * at + 1], pieces[2 * at + 2])
      fire: Fire = if prompt.contains("is high") { :high } else { :low }
      overheard = Noise.all.filter(noise => told.contains(noise.text))
      for event in [action] + overheard.map(noise => Action.overhear(noise)) {
        reaction = trials.react(beast, Trial { action: event, fire })
        expect told.contains(reaction.sign.text())
        expect light.contains("{event.recap()} {reaction.sign.text()} {reaction.reason}")
        explained += 1
      }
    }

    expect explained == 11
    expect light.count(", by a high fire.") + light.count(", by a low fire.") == explained
  })
}
