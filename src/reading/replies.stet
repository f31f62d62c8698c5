// What the storyteller says when it's asked for help, or can't act on a line.

// Why a line can't be acted on.
pub table Puzzle | reply: Str {
  unknown        | "The storyteller doesn't follow. Type help for some things to try."
  negative       | "Very wise. But what do you do instead?"
  no_scrap       | "You have bacon, marshmallows, socks, spoons, embers, crusts and stones. Throw which?"
  no_escape      | "Out there? With that? You think better of it."
  no_sleep       | "If you mean to give up the rest of the night, just type sleep."
  no_question    | "Go on, then. Type the question, just as you would shout it."
  no_trait       | "Bet on one thing that think lists, as in: I bet it hops."
}

pub const help = """
  Say what you do, in your own words. Each thing you try takes an hour.
    throw     bacon, a marshmallow, a sock, a spoon, an ember, a crust, a stone
    ask       Who's there? What do you want? Are you big? Do you climb?
              Do you eat socks? Are you afraid of the dark? ...
    study it  count its eyes, look, listen, shine the flashlight, go closer
    or        sing, bang the pans, hide, stoke the fire, bank the fire
  These take no time: think (go over the clues), help, sleep (skip to dawn),
  and quit (never find out).
  You can also bet on what it is: I bet it hops. Early bets win the most.
  """
