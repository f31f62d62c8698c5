// The end of the story: the creature is revealed, and the night is gone through clue by clue.
import random { Rng }
import ./creature { Creature }
import ./storyteller { Clue, Storyteller }
import ./trials

// Returns the paragraphs of the ending.
pub fn tell(teller: Storyteller, edit rng: Rng) -> List<Text> {
  beast = teller.reveal(edit rng)
  var story: List<Text> = [
    "--- Dawn ---",
    "The dark thins to gray, the gray to green, and there it is, blinking: the {beast.species()}.",
    picture(beast),
    beast.description(),
  ]

  if not teller.clues.is_empty() { story.push("And all at once, the night makes sense.") }
  for clue in teller.clues { story.push(explanation(beast, clue)) }

  story
}

fn explanation(beast: Creature, clue: Clue) -> Text {
  // The reason that's given is the reason for the very sign that was narrated.
  proved require trials.react(beast, clue.trial).sign == clue.sign

  "{clue.recap()}\n    {trials.react(beast, clue.trial).reason}"
}

fn picture(beast: Creature) -> Text {
  face = " O".repeat(beast.eyes.count) + " "
  padding = " ".repeat(Int(beast.bulk) * 2)
  width = face.size + 2 * padding.size
  (top, bottom) = match beast.gait {
    :prowls => ("^{"-".repeat(width - 2)}^", "UU{"_".repeat(width - 4)}UU")
    :hops => ("-".repeat(width), centered("| |", width, '_'))
    :slithers => ("-".repeat(width), "~".repeat(width))
    :climbs => (centered("|", width, '-'), "_".repeat(width))
  }

  var rows: List<Text> = [".{top}.", "({padding}{face}{padding})"]
  rows.push("({centered(if beast.appetite == :meat { "vvv" } else { "\\_/" }, width, ' ')})")
  rows.grow_by(Int(beast.bulk), "({" ".repeat(width)})")
  rows.push("'{bottom}'")
  if beast.gait == :hops { rows.push(centered("(___)", width + 2, ' ').trim_end()) }
  if beast.gait == :climbs { rows.insert(0, centered("@", width + 2, '=')) }

  rows.map(row => "      {row}").join("\n")
}

fn centered(text: Str, width: Int, fill: u8) -> Text {
  text.pad_start((width + text.size) / 2, fill).pad_end(width, fill)
}
