// A plain model of betting. It goes by the printed page and by dawn's descriptions, and shares no
// code with the bets.
import random
import server/scenarios
import ../creature
import ../trials { Trial }
import ../testing/game { Scene, scenes, transcript, with_game }
import ../testing/samples { draw_actions, line_for }

// How each part is put in a bet and in a description, and its choices.
const parts: List<(Text, Text, Text)> = [
  ("it's the size of _", "size of _,", "a teapot, a sheepdog, a pony, a haystack"),
  ("it has _ eyes", "it has _ eyes", "two, three, seven"),
  ("it _", "It _", "prowls, hops, slithers, climbs"),
  ("it eats _", "nothing but _", "meat, sweets, socks, spoons, embers"),
  ("it fears _", "afraid of _", "fire, loud noises, the dark, being alone"),
]

data Choice { part: Int, words: Text, telltale: Text }

fn choices() -> List<Choice> {
  var found = List<Choice>()
  for part, (words, telltale, options) in parts {
    for option in options.split_text(", ") {
      found.push(Choice {
        part,
        words: words.replace("_", option),
        telltale: telltale.replace("_", option),
      })
    }
  }

  found
}

fn Choice.holders(self, possible: [Text]) -> Int {
  possible.count(text => text.contains(@telltale))
}

data Slip { who: Text, choice: Choice, worth: Int, state: Text = "open" }

data Model {
  possible: List<Text>,  // The descriptions of the creatures that fit.
  slips: List<Slip> = [],
  clues_against: Map<Text, Text> = Map(),  // By the words of a bet.
}

// The model speaks of "You" as it would of a friend, and this mends the grammar.
fn mended(reply: Str) -> Text {
  reply
    .replace("You bets", "You bet")
    .replace("You has", "You have")
    .replace("You wins", "You win")
    .replace("You loses", "You lose")
}

fn Model.place(edit self, who: Text, choice: Choice) -> Text {
  for slip in @slips {
    if slip.who == who and slip.choice.part == choice.part {
      return mended("{who} has already bet that {slip.choice.words}.")
    }
  }

  if @clues_against.get(choice.words) is some(clue) {
    return "That can't be. Remember this? {clue}"
  }

  if choice.holders(@possible) == @possible.size { return "That much is certain already." }

  worth = choices().count(other => other.part == choice.part and other.holders(@possible) > 0)
  @slips.push(Slip { who, choice, worth })
  mended("{who} bets that {choice.words}. That's worth {worth} marshmallows.")
}

// Returns the announcement, which is empty if nothing is settled.
fn Model.settle(edit self, possible: List<Text>, clue: Str) -> Text {
  @possible = possible
  for choice in choices() {
    if choice.holders(possible) == 0 { _ = @clues_against.get_or_insert(choice.words, clue) }
  }

  var lines = List<Text>()
  for edit slip in @slips {
    if slip.state != "open" { continue }
    if slip.choice.holders(possible) == possible.size {
      slip.state = "won"
      lines.push("{slip.who} wins {slip.worth} marshmallows: {slip.choice.words}.")
    } else if slip.choice.holders(possible) == 0 {
      slip.state = "lost"
      lines.push("{slip.who} loses the bet that {slip.choice.words}.")
    }
  }

  mended(lines.join(" "))
}

fn Model.list(self) -> Text {
  entries =
    @slips.map(slip => "{slip.who} bet that {slip.choice.words}, for {slip.worth}: {slip.state}.")
  "The bets: {entries.join(" ")}"
}

fn Model.totals(self, players: [Text]) -> Text {
  var entries = List<Text>()
  for total in reverse 0..=20 {
    for who in players {
      won = @slips.filter(slip => slip.who == who and slip.state == "won").sum(slip => slip.worth)
      if won == total { entries.push("{who} {total}".trim_prefix("You ")) }
    }
  }

  "Marshmallows won: {entries.join(", ")}."
}

test "a night with bets is the night without them, and what the model says of the bets" (seed: u32)
    with scenarios {
  is_alone = each(false, true)
  hours = each(3, 8)
  var rng = random.new(seed)  // Generated lists lean toward the same few bets.
  arguments = "--seed {seed}" + if is_alone { "" } else { " Cy Ann CY Bo" }
  turns: List<Text> = if is_alone { ["You"] } else { ["Cy", "Ann", "Cy", "Bo"] }
  var actions = draw_actions(:even, random.stream(seed, 1))
  actions.truncate(hours)
  with_game(() => {
    unswayed =
      scenes(transcript(arguments, actions.map(action => "think\n{line_for(action)}\n").join("")))
    var possible = creature.all(), input = "", expected = List<Scene>()
    var model = Model { possible: possible.map(beast => beast.description()) }
    for at, action in actions {
      var thinking = unswayed[2 * at], acting = unswayed[2 * at + 1]
      for _ in 0..rng.below(6) {
        choice = choices()[rng.below(choices().size)]
        named = if is_alone { none } else { turns.get(rng.below(6)) }
        input.add("{named else "I"} bet {choice.words}\n")
        reply = model.place(named else turns[at % turns.size], choice)
        expected.push(Scene { heading: acting.heading, paragraphs: [reply] })
      }

      if not model.slips.is_empty() { thinking.paragraphs.push(model.list()) }

      possible = acting.narrow(possible, action)
      sign = trials.react(possible[0], Trial { action, fire: acting.fire() }).sign
      clue = "{acting.dateline()} {action.recap()} {sign.text()}"
      news = model.settle(possible.map(beast => beast.description()), clue)
      if not news.is_empty() { acting.paragraphs.insert(2, news) }

      input.add("think\n{line_for(action)}\n")
      expected += [thinking, acting]
    }

    expected.extend(unswayed[2 * actions.size..])
    edit ending = expected[expected.size - 1].paragraphs
    description = ending[2]
    for slip in model.slips.filter(slip => slip.state != "open") {
      expect description.contains(slip.choice.telltale) == (slip.state == "won")
    }

    _ = model.settle([description], "")
    if not model.slips.is_empty() { ending += [model.list(), model.totals(Set.of(turns).keys())] }

    expect scenes(transcript(arguments, input)) == expected
  })
}
