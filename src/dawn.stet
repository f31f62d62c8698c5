// The end of the story: the creature is revealed, and the night is gone through clue by clue.
import ./creature { Creature }
import ./storyteller { Clue }
import ./trials

// Returns the paragraphs of the ending, in which this creature is revealed.
pub fn tell(beast: Creature, clues: [Clue]) -> List<Text> {
  proved require storyteller.fits(beast, clues)
  claim result.has(beast.description())

  // No clue is left out.
  claim every clue in clues { result.has(explanation(beast, clue)) }

  var story: List<Text> = [
    "--- Dawn ---",
    "The dark thins to gray, the gray to green, and there it is, blinking: the {beast.species()}.",
    picture(beast),
    beast.description(),
  ]

  if not clues.is_empty() { story.push("And all at once, the night makes sense.") }
  for clue in clues { story.push(explanation(beast, clue)) }

  story.push(farewell(beast, clues))
  story
}

fn explanation(beast: Creature, clue: Clue) -> Text {
  // The reason that's given is the reason for the very sign that was narrated.
  proved require trials.react(beast, clue.trial).sign == clue.sign
  claim result.starts_with(clue.recap())
    and result.ends_with(trials.react(beast, clue.trial).reason)

  "{clue.recap()}\n    {trials.react(beast, clue.trial).reason}"
}

// How it parts from the campers depends on what they did to it, though they didn't know it then.
// That comes from the reactions that have just been explained, so that the two can't disagree.
fn farewell(beast: Creature, clues: [Clue]) -> Text {
  was_fed = clues.any(clue => trials.react(beast, clue.trial).was_fed)
  was_scared = clues.any(clue => trials.react(beast, clue.trial).was_scared)
  match (was_fed, was_scared) {
    (true, false) => "You gave it just what it likes best. It follows you all the way back to the "
      + "road, and is very hard to explain to the bus driver."
    (true, true) => "You gave it the fright of its life, and also dinner. It weighs these up, "
      + "and leaves a rather good fir cone on your pillow before it goes."
    (false, true) => "It backs away into the trees, without taking an eye off you. Tonight it "
      + "will tell the others about the things that it saw beside the fire, and none of them will sleep."
    (false, false) => "It gives the camp one last look, in case of {beast.appetite.food}. Then "
      + "it nods to you, as one does to a neighbor, and goes home to bed."
  }
}

fn picture(beast: Creature) -> Text {
  face = " O".repeat(beast.eyes.count) + " "
  padding = " ".repeat(Int(beast.bulk) * 2)
  width = face.size + 2 * padding.size
  (top, bottom) = match beast.gait {
    :prowls => ("^{"-".repeat(width - 2)}^", "UU{"_".repeat(width - 4)}UU")
    :hops => ("-".repeat(width), centered("| |", width, '_'))
    :slithers => ("-".repeat(width), "~".repeat(width))
    :climbs => (centered("|", width, '-'), "_".repeat(width))
  }

  var rows: List<Text> = [".{top}.", "({padding}{face}{padding})"]
  rows.push("({centered(if beast.appetite == :meat { "vvv" } else { "\\_/" }, width, ' ')})")
  rows.grow_by(Int(beast.bulk), "({" ".repeat(width)})")
  rows.push("'{bottom}'")
  if beast.gait == :hops { rows.push(centered("(___)", width + 2, ' ').trim_end()) }
  if beast.gait == :climbs { rows.insert(0, centered("@", width + 2, '=')) }

  rows.map(row => "      {row}").join("\n")
}

fn centered(text: Str, width: Int, fill: u8) -> Text {
  text.pad_start((width + text.size) / 2, fill).pad_end(width, fill)
}
