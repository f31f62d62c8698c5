import ./parser
import ../scraps { Scrap }
import ../testing/samples { all_actions, line_for }

fn reads_plainly(line: Str) -> Bool {
  :act(action) = parser.parse(line) else panic("the line should be read as an action")
  is_plain(line, action)
}

test "each action's own line is plain, and so is each question as the story words it" {
  for action in all_actions() { expect is_plain(line_for(action), action) }
}

test "the bare name of a scrap is plain" {
  scrap = each(Scrap.all)
  for name in keywords.scrap_phrases(scrap).split(',') { expect is_plain(name, :throw(scrap)) }
  expect reads_plainly(scrap.noun) and reads_plainly("{scrap.name}s")
}

test "filler leaves a line plain" {
  action = each(all_actions().filter(action => action != :ask(:open(:other))))
  line = if action == :deed(:bank) { "bank the fire" } else { line_for(action) }
  expect reads_plainly("Please, {line}") and reads_plainly("ok we just {line} again")
}

test "everyday wordings are plain" {
  expect reads_plainly(
    each(
      "We TOSS it some marshmallows!",
      "throw a scrap of bacon",
      "pick up a stone and throw it",
      "throw a stone at the eyes",
      "How many eyes do you have?",
      "peer into the dark",
      "don’t move",
      "sing it a song",
      "yell GO AWAY",
      "hide in the tent",
      "move closer",
      "use the torch",
      "feed the fire",
      "throw a log on the fire",
      "put the fire out",
      "throw water on the fire",
      "Hello? Are you hungry?",
      "shout “who goes there?”",
      "ask if it's friendly",
      "can you climb",
      "ask the eyes what they want",
      "Would you like some bacon?",
      "are you scared of the dark",
    )
  )
}

test "a word that the action has no use for leaves a line in doubt" {
  expect not reads_plainly(
    each(
      "build a trap",
      "count the marshmallows",
      "hide the bacon",
      "move closer to the fire",
      "hide the tent",
      "stoke and throw an ember",
      "count us",
      "look at the fire",
      "feed the fire a sock",
      "put out some water",
      "throw the bacon and a sock",
      "throw the bacon at me",
      "wait, throw the bacon",
      "hide 培根",
      "Are you afraid of spiders?",
      "Are you afraid of me?",
      "Do you eat cheese?",
      "Are you a sock?",
      "Why do you hop?",
      "Do you hop or climb?",
      "Do you have three eyes?",
      "Are you a bear?",
    )
  )
}

test "of the remarks that have no topic, only the story's own is plain" {
  expect reads_plainly(each("Did you hear me?", "did you hear me"))
  expect not reads_plainly(each("can you fly?", "did you?", "say it", "please, did you hear me?"))
}
