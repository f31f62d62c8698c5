import ./testing/samples { all_actions, all_questions, line_for }

test "scraps are thrown, in the campers' own words" {
  expect parse("throw bacon") == :act(:throw(:bacon))
  expect parse("We TOSS it some marshmallows!") == :act(:throw(:marshmallow))
  expect parse("offer it a hot dog") == :act(:throw(:bacon))
  expect parse("throw a scrap") == :act(:throw(:crust))
  expect parse("throw a rock at the sock") == :act(:throw(:stone))
  expect parse("a spoon") == :act(:throw(:spoon))
  for scrap in Scrap.all { expect parse("throw {scrap.noun}") == :act(:throw(scrap)) }
}

test "deeds are done, in the campers' own words" {
  expect parse(each("look", "peer into the dark")) == :act(:deed(:look))
  expect parse(each("listen", "do nothing", "wait")) == :act(:deed(:listen))
  expect parse("don't move") == :act(:deed(:listen))
  expect parse(each("sing", "we all hum a tune")) == :act(:deed(:sing))
  expect parse(each("bang the pans", "shout", "yell GO AWAY")) == :act(:deed(:din))
  expect parse(each("hide", "run into the tent")) == :act(:deed(:hide))
  expect parse(each("go closer", "pet it")) == :act(:deed(:approach))
  expect parse(each("shine the flashlight", "use torch")) == :act(:deed(:shine))
  expect parse(each("stoke the fire", "feed the fire", "throw a log on the fire"))
    == :act(:deed(:stoke))
  expect parse(each("bank the fire", "put the fire out")) == :act(:deed(:bank))
  expect parse("throw water on the fire") == :act(:deed(:bank))
}

test "eyes are counted" {
  expect parse(each("count", "count the eyes", "How many eyes?", "ask it how many eyes it has"))
    == :act(:count_eyes)
  expect parse("do you have three eyes?") == :act(:count_eyes)
}

test "every question is understood as it's narrated" {
  for question in all_questions() { expect parse(question.wording()) == :act(:ask(question)) }
}

test "questions are asked, in the campers' own words" {
  expect parse(each("hello?", "shout: who goes there", "say hi")) == :act(:ask(:open(:name)))
  expect parse(each("will you eat us", "ask if it's friendly")) == :act(:ask(:open(:harm)))
  expect parse(each("hungry?", "what do you eat")) == :act(:ask(:open(:hunger)))
  expect parse("do you want me to throw bacon?") == :act(:ask(:whether(:eats(:meat))))
  expect parse("Don't you like the dark?") == :act(:ask(:whether(:fears(:dark))))
  expect parse("are you lonely") == :act(:ask(:whether(:fears(:solitude))))
  expect parse("Do you know any French?") == :act(:ask(:open(:other)))
  expect parse(each("tell it a joke", "call out")) == :act(:ask(:open(:other)))
  expect parse(each("what is that?", "are you a bear")) == :act(:ask(:open(:name)))
}

test "commands that take no time" {
  expect parse(each("help", "?", "", "  ", "What can we throw?")) == :help
  expect parse(each("dawn", "wait for dawn", "wait until dawn")) == :unclear(:no_sleep)
  expect parse(each("think", "clues")) == :think
  expect parse("QUIT") == :quit
}

test "a line that isn't clear does nothing" {
  expect parse("run away") == :unclear(:no_escape)
  expect parse("ask") == :unclear(:no_question)
  expect parse("throw the tent") == :unclear(:no_scrap)
  expect parse(each("don't throw the bacon", "Don’t count")) == :unclear(:negative)
  expect parse(each("xyzzy", "eat the bacon", "overthrow hamlet", "quit it")) == :unclear(:unknown)
  expect parse("go into the woods") == :unclear(:unknown)
}

test "an interjection isn't read as a deed" {
  expect parse(each("wait, throw the bacon", "Look, just throw the bacon")) == :act(:throw(:bacon))
}

// The listener goes on to offer such a reading.
test "a line that names two things is read as the first" {
  expect parse("sing, and then throw the bacon") == :act(:deed(:sing))
  expect parse("throw the bacon, and then sing") == :act(:throw(:bacon))
  expect parse("count its eyes and go to sleep") == :act(:count_eyes)
}

test "his isn't the plural of hi" {
  expect parse("tickle his tummy") == :unclear(:unknown)
  expect parse("what is his game") == :act(:ask(:open(:other)))
}

test "what comes later in a line doesn't take the first thing's place" {
  expect parse("say hello and throw it a sock") == :act(:ask(:open(:name)))
  expect parse("ask who's there, and then count its eyes") == :act(:ask(:open(:name)))
  expect parse("Are you big? Do you climb?") == :act(:ask(:whether(:is_big)))
  expect parse("look, and then throw the bacon") == :act(:deed(:look))
  expect parse("shout, and then ask who's there?") == :act(:deed(:din))
  expect parse("throw it something and sit on a rock") == :unclear(:no_scrap)
}

test "of any two actions in one line, the first is the one that's read" {
  first = each(all_actions())
  for second in all_actions() {
    for joint in [" and ", " then ", ", then ", ", and then ", ". ", "; "] {
      expect parse(line_for(first) + joint + line_for(second)) == :act(first)
    }
  }
}

test "one thing can be said in several clauses" {
  expect parse(each("Hello? Are you hungry?", "are you cold and hungry", "shout, are you hungry?"))
    == :act(:ask(:open(:hunger)))
  expect parse(each("pick up a stone and throw it", "get up, then throw a stone"))
    == :act(:throw(:stone))
}

test "talking about sleep doesn't end the night" {
  expect parse(each("I'm too scared to sleep", "pretend to sleep", "lull it to sleep"))
    == :unclear(:no_sleep)
  expect parse(each("Should we sleep?", "sleep!?")) == :unclear(:no_sleep)
  expect parse(each("lie down and go to sleep", "it's time to sleep", "sleep till morning"))
    == :unclear(:no_sleep)
  expect parse("go to sleep and count its eyes") == :unclear(:no_sleep)
  expect parse("don't go to sleep") == :unclear(:negative)
  expect parse("where do you sleep?") == :act(:ask(:open(:other)))
}

test "a question that mentions a deed is asked, and not acted out" {
  expect parse(each("Could you come closer?", "Is that a log?", "Has it gone to sleep?"))
    == :act(:ask(:open(:other)))
  expect parse(each("Can it walk", "You walk?", "So is it able to walk?"))
    == :act(:ask(:whether(:moves(:prowls))))
  expect parse("scream \"who's there?\"") == :act(:ask(:open(:name)))
  expect parse("Can I throw the bacon?") == :act(:throw(:bacon))
}

test "a question about the creature is asked, whatever deed it mentions" {
  opener = each("can", "could", "will", "won't", "would", "did", "didn't", "does", "might", "must")
  subject = each("you", "it", "he", "she", "they", "that thing", "the creature", "anyone")
  for verb in keywords.verbs {
    for phrase in verb_phrases(verb).split(',') {
      expect parse("{opener} {subject} {phrase} the bacon?") is :act(:ask(_))
    }
  }
}

test "what the campers refuse to do isn't done" {
  line =
    each("we shouldn't throw the bacon", "I can't look", "no more firewood", "I refuse to sing")
  expect parse(line) == :unclear(:negative)
  expect parse(each("throw no bacon", "throw anything but the bacon")) == :unclear(:no_scrap)
  expect parse("say nothing") == :act(:deed(:listen))
  expect parse(each("no, hide!", "oh no, hide!")) == :act(:deed(:hide))
  expect parse("Can't you speak?") == :act(:ask(:open(:other)))
}

test "no action is taken when the campers say that they won't take it" {
  action = each(all_actions().filter(action => action is not :ask(_)))
  line = line_for(action)
  for will in ["do", "ca", "wo", "should", "must", "would", "could", "dare", "need", "sha"] {
    expect parse("we {will}n't {line}") == :unclear(:negative)
  }

  for refusal in ["do not", "cannot", "never", "refuse to", "had better not", "have no wish to"] {
    expect parse("we {refusal} {line}") == :unclear(:negative)
  }
}

test "a scrap that the campers hold back is never thrown" {
  scrap = each(Scrap.all)
  for refusal in ["anything but", "anything except", "something, though not", "no more of"] {
    expect parse("throw {refusal} {scrap.noun}") == :unclear(:no_scrap)
  }
}

test "a question isn't mixed up with who it's shouted at" {
  expect parse(each("ask the eyes what they want", "What do the eyes want?"))
    == :act(:ask(:open(:purpose)))
  expect parse(each("shout at the eyes: who's there?", "say hello to the eyes"))
    == :act(:ask(:open(:name)))
  expect parse("talk to the eyes") == :act(:ask(:open(:other)))
  expect parse("shout into the dark, are you afraid of fire?")
    == :act(:ask(:whether(:fears(:fire))))
  expect parse(each("ask the eyes how many eyes it has", "What color are the eyes?"))
    == :act(:count_eyes)
}

test "every question means the same, wherever it's aimed" {
  question = each(all_questions())
  for speech in ["ask", "shout at", "call to", "whisper into", "yell across"] {
    for target in ["the eyes", "the dark", "the fire", "the big shape", "the thing in the trees"] {
      for pause in [" ", ", ", ": "] {
        expect parse("{speech} {target}{pause}{question.wording()}") == :act(:ask(question))
      }
    }
  }
}

test "a scrap of bacon is bacon" {
  expect parse(each("throw a scrap of bacon", "toss it the leftover bacon")) == :act(:throw(:bacon))
  expect parse(each("throw a shiny stone", "put down the marshmallow and throw a stone"))
    == :act(:throw(:stone))
  expect parse("throw a sweet at the rock") == :act(:throw(:marshmallow))
  expect parse("throw something shiny") == :act(:throw(:spoon))
  expect parse("throw something at the rock") == :unclear(:no_scrap)
  expect parse("Would you like a burning marshmallow?") == :act(:ask(:whether(:eats(:sweets))))
}

test "the scrap that's named is thrown, whatever other scraps are mentioned around it" {
  scrap = each(Scrap.all)
  thrown = Meaning.act(:throw(scrap))
  for kind in ["scrap of", "crumb of", "leftover", "shiny", "burning", "sweet", "tin", "wool"] {
    expect parse("throw a {kind} {scrap.name}") == thrown
  }

  for other in Scrap.all {
    expect parse("put down {other.noun} and throw {scrap.noun}") == thrown
    expect parse("throw {scrap.noun} at {other.noun}") == thrown
    expect parse("pick up {scrap.noun} and throw it at {other.noun}") == thrown
  }
}

test "the campers aren't made to do the opposite of what they said" {
  expect parse(each("walk away", "walk back to the road")) == :unclear(:no_escape)
  expect parse(each("look away", "turn off the flashlight", "take a log off the fire"))
    == :unclear(:negative)
  expect parse("put out some bacon") == :act(:throw(:bacon))
  expect parse(each("throw coal on the fire", "throw wood in the fire")) == :act(:deed(:stoke))
  expect parse("throw a log on the fire and toast a marshmallow") == :act(:deed(:stoke))
  expect parse(each("dim the flashlight", "put out the torch")) is :unclear(_)
  expect parse(each("put out the fire", "put it out", "dim the fire")) == :act(:deed(:bank))
}

test "however the campers draw back, they aren't taken closer, and no hour is spent" {
  deed = each(Deed.approach, :look, :shine)
  for phrase in verb_phrases(:deed(deed)).split(',') {
    expect parse("{phrase} away") is :unclear(_)
  }
}

test "what's meant for the fire doesn't reach the creature, nor the other way around" {
  scrap = each(Scrap.all)
  for phrase in verb_phrases(:throw).split(',') {
    expect parse("{phrase} {scrap.noun}") == :act(:throw(scrap))
    for place in ["on", "onto", "in", "into"] {
      for fire in ["fire", "campfire", "flames"] {
        expect parse("{phrase} {scrap.noun} {place} the {fire}") is not :act(:throw(_))
      }
    }
  }

  for phrase in verb_phrases(:deed(:bank))
      .split(',')
      .filter(phrase => not phrase.contains("fire")) {
    expect parse("{phrase} the flashlight") is :unclear(_)
  }
}

test "a word that usually changes a line's meaning doesn't always" {
  expect parse("say we won't hurt you") == :act(:ask(:open(:harm)))
  expect parse("douse it with water") == :act(:deed(:bank))
  expect parse(each("take off my hat and shine the torch", "shine the torch to scare it away"))
    == :act(:deed(:shine))
  expect parse("is the fire low") == :unclear(:unknown)
}

test "any line can be parsed" (line: Text) { _ = parse(line) }
