// Plays the whole program for a test, and reads back the page that it prints.
import server/scenarios { run_command }
import ../creature { Creature }
import ../fire { Fire }
import ../reading/listener { Command, Listener }
import ../main
import ../trials { Action, Trial }

// What a line calls for when no offer stands, for tests that don't need a whole night.
pub fn heard(line: Str, names: [Text]) -> Command {
  var ear = Listener.new()
  ear.hear(line, names)
}

pub fn with_game(scene: fn()) { scenarios.run(main.main, autostart: false, scene) }

pub fn transcript(arguments: Str, input: Str) -> Text {
  outcome = run_command(arguments, input: input)
  expect outcome.exit_code == 0 and outcome.stderr == ""
  outcome.stdout
}

// All that's printed from the first prompt on.
pub fn dialogue(arguments: Str, input: Str) -> Text {
  story = transcript(arguments, input)
  story[(story.find_bytes("--- ") else panic("there is always a prompt"))..].trim_end()
}

// A prompt or the dawn, and the paragraphs below it, each joined into one line.
pub data Scene { heading: Text, paragraphs: List<Text> }

pub fn scenes(story: Str) -> List<Scene> {
  var found = List<Scene>()
  for wrapped in story.split_text("\n\n") {
    paragraph = wrapped.words().list().join(" ")
    if paragraph.starts_with("---") {
      found.push(Scene { heading: paragraph, paragraphs: [] })
    } else if not found.is_empty() and not paragraph.is_empty() {
      found[found.size - 1].paragraphs.push(paragraph)
    }
  }

  found
}

pub fn Scene.fire(self) -> Fire {
  if @heading.contains("The fire is high.") { :high } else { :low }
}

// How a clue from this scene should begin when it's recalled, such as "10 pm, by a high fire."
pub fn Scene.dateline(self) -> Text {
  "{@heading.trim_prefix("--- ").cut('.').0}, by a {@fire().name} fire."
}

// The creatures that would have done what the scene says came of the action.
pub fn Scene.narrow(self, possible: [Creature], action: Action) -> List<Creature> {
  trial = Trial { action, fire: @fire() }
  possible.filter(beast => @paragraphs[0].contains(trials.react(beast, trial).sign.text()))
}
