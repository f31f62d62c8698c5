// Works out what the campers mean by a line.
import ./scraps { Scrap }
import ./sentence { Sentence }
import ./trials { Action }

// Only `act` takes an hour.
pub type Command = act(Action) | help | sleep | quit | unclear(Puzzle)

// Why a line can't be acted on.
pub table Puzzle | reply: Str {
  unknown        | "The storyteller doesn't follow. Type help for some things to try."
  negative       | "Very wise. But what do you do instead?"
  no_scrap       | "You have bacon, marshmallows, socks, spoons, embers, crusts and stones. Throw which?"
}

pub const help = """
  Say what you do, in your own words. Each thing you try takes an hour.
    throw     bacon, a marshmallow, a sock, a spoon, an ember, a crust, a stone
    count     its eyes
  These take no time: help, sleep (skip to dawn), quit (never find out).
  """

// What a sentence can start out to do.
table Verb | phrases: Str {
  throw    | "throw, toss, fling, lob, chuck, hurl, flick, feed, give, offer"
  count    | "count, how many eye"
}

table scrap_phrases(scrap: Scrap) -> Text {
  :bacon       => "bacon, meat, rasher, sausage, hot dog, hotdog, ham, jerky, bone, steak, burger"
  :marshmallow => "marshmallow, sweet, candy, chocolate, sugar, honey, cookie, biscuit, smore"
  :sock        => "sock, wool"
  :spoon       => "spoon, tin, metal, cutlery, shiny"
  :ember       => "ember, coal, cinder, brand, burning"
  :crust       => "crust, bread, scrap, food, crumb, sandwich, leftover"
  :stone       => "stone, rock, pebble"
}

pub fn parse(line: Str) -> Command {
  sentence = Sentence(line)
  if sentence.is_just(", help, h, commands, hint, what can i do, what can we do") { return :help }
  if sentence.is_just("quit, q, exit") { return :quit }
  if sentence.is_just("sleep, go to sleep, go to bed, dawn, wait for dawn, wait until dawn") {
    return :sleep
  }

  scrap = sentence.first_named(Scrap.all, scrap_phrases)
  verb = sentence.first_named(Verb.all, verb => verb.phrases) else {
    // A bare "bacon" answers "Throw which?".
    if scrap is some(named) and sentence.is_about(scrap_phrases(named)) {
      return :act(:throw(named))
    }

    return :unclear(:unknown)
  }

  if is_negated(sentence, verb) { return :unclear(:negative) }
  match verb {
    :throw => if scrap is some(named) { :act(:throw(named)) } else { :unclear(:no_scrap) }
    :count => :act(:count_eyes)
  }
}

fn is_negated(sentence: Sentence, verb: Verb) -> Bool {
  sentence.find("dont, not, never, wont, nobody, stop") is some(at)
    and sentence.find(verb.phrases) is some(verb_at)
    and at < verb_at
}
