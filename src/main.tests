// Starting the program, and its input. The whole-program tests of each rule are in play/.
import server/scenarios { becomes_true, run_command, start_command }
import ./testing/game { transcript, with_game }

test "the night lasts eight actions, and other lines take no time" with scenarios {
  with_game(() => {
    story = transcript("", "help\nxyzzy\n" + "count\n".repeat(12))
    expect story.count("--- 10 pm.") == 3
    expect story.count("You shade your face") == 8
    expect story.count("It goes just as before") == 6  // The first by a low fire is a new test.
    expect story.contains("--- Dawn ---") and not story.contains("fall asleep")
  })
}

test "quitting reveals nothing" with scenarios {
  with_game(() => { expect not transcript("", "count\nquit\n").contains("Dawn") })
}

test "a seed repeats its story" with scenarios {
  with_game(() => {
    input = "throw bacon\ncount\n"
    expect transcript("--seed 7", input) == transcript("--seed 7", input)
    expect transcript("--seed 7", input) != transcript("--seed 8", input)
  })
}

test "a negative seed is refused" with scenarios {
  with_game(() => {
    outcome = run_command("--seed -1", input: "quit\n")
    expect outcome.exit_code == 2 and outcome.stderr.contains("seed")
  })
}

test "each line is answered before the next is typed" with scenarios {
  with_game(() => {
    game = start_command("")
    expect becomes_true(1s, () => game.stdout().contains("--- 10 pm."))
    game.type_text("throw a sock\n")
    expect becomes_true(1s, () => game.stdout().contains("--- 11 pm."))
    game.close_input()
    expect game.wait_for_exit(1s) == 0
  })
}
