import ../scraps { Scrap }
import ../testing/samples { all_actions, all_questions, line_for }

test "scraps are thrown, in the campers' own words" {
  expect parse("throw bacon") == :act(:throw(:bacon))
  expect parse("We TOSS it some marshmallows!") == :act(:throw(:marshmallow))
  expect parse("offer it a hot dog") == :act(:throw(:bacon))
  expect parse("throw a scrap") == :act(:throw(:crust))
  expect parse("throw a rock at the sock") == :act(:throw(:stone))
  expect parse("a spoon") == :act(:throw(:spoon))
  for scrap in Scrap.all { expect parse("throw {scrap.noun}") == :act(:throw(scrap)) }
}

test "deeds are done, in the campers' own words" {
  expect parse(each("look", "peer into the dark")) == :act(:deed(:look))
  expect parse(each("listen", "do nothing", "wait")) == :act(:deed(:listen))
  expect parse("don't move") == :act(:deed(:listen))
  expect parse(each("sing", "we all hum a tune")) == :act(:deed(:sing))
  expect parse(each("bang the pans", "shout", "yell GO AWAY")) == :act(:deed(:din))
  expect parse(each("hide", "run into the tent")) == :act(:deed(:hide))
  expect parse(each("go closer", "pet it")) == :act(:deed(:approach))
  expect parse(each("shine the flashlight", "use torch")) == :act(:deed(:shine))
  expect parse(each("stoke the fire", "feed the fire", "throw a log on the fire"))
    == :act(:deed(:stoke))
  expect parse(each("bank the fire", "put the fire out")) == :act(:deed(:bank))
  expect parse("throw water on the fire") == :act(:deed(:bank))
}

test "eyes are counted" {
  expect parse(each("count", "count the eyes", "How many eyes?", "ask it how many eyes it has"))
    == :act(:count_eyes)
  expect parse("do you have three eyes?") == :act(:count_eyes)
}

test "every question is understood as it's narrated" {
  for question in all_questions() { expect parse(question.wording()) == :act(:ask(question)) }
}

test "questions are asked, in the campers' own words" {
  expect parse(each("hello?", "shout: who goes there", "say hi")) == :act(:ask(:open(:name)))
  expect parse(each("will you eat us", "ask if it's friendly")) == :act(:ask(:open(:harm)))
  expect parse(each("hungry?", "what do you eat")) == :act(:ask(:open(:hunger)))
  expect parse("do you want me to throw bacon?") == :act(:ask(:whether(:eats(:meat))))
  expect parse("Don't you like the dark?") == :act(:ask(:whether(:fears(:dark))))
  expect parse("are you lonely") == :act(:ask(:whether(:fears(:solitude))))
  expect parse("Do you know any French?") == :act(:ask(:open(:other)))
  expect parse(each("tell it a joke", "call out")) == :act(:ask(:open(:other)))
  expect parse(each("what is that?", "are you a bear")) == :act(:ask(:open(:name)))
}

test "commands that take no time" {
  expect parse(each("help", "?", "", "  ", "What can we throw?")) == :help
  expect parse(each("dawn", "wait for dawn", "wait until dawn")) == :unclear(:no_sleep)
  expect parse(each("think", "clues")) == :think
  expect parse("QUIT") == :quit
}

test "a line that isn't clear does nothing" {
  expect parse("run away") == :unclear(:no_escape)
  expect parse("ask") == :unclear(:no_question)
  expect parse("throw the tent") == :unclear(:no_scrap)
  expect parse(each("don't throw the bacon", "Don’t count")) == :unclear(:negative)
  expect parse(each("xyzzy", "eat the bacon", "overthrow hamlet", "quit it")) == :unclear(:unknown)
  expect parse("go into the woods") == :unclear(:unknown)
}

test "his isn't the plural of hi" {
  expect parse("tickle his tummy") == :unclear(:unknown)
  expect parse("what is his game") == :act(:ask(:open(:other)))
}

test "talking about sleep doesn't end the night" {
  expect parse(each("I'm too scared to sleep", "pretend to sleep", "lull it to sleep"))
    == :unclear(:no_sleep)
  expect parse(each("Should we sleep?", "sleep!?")) == :unclear(:no_sleep)
  expect parse(each("lie down and go to sleep", "it's time to sleep", "sleep till morning"))
    == :unclear(:no_sleep)
  expect parse("go to sleep and count its eyes") == :unclear(:no_sleep)
  expect parse("don't go to sleep") == :unclear(:negative)
  expect parse("where do you sleep?") == :act(:ask(:open(:other)))
}

test "what the campers refuse to do isn't done" {
  line =
    each("we shouldn't throw the bacon", "I can't look", "no more firewood", "I refuse to sing")
  expect parse(line) == :unclear(:negative)
  expect parse(each("throw no bacon", "throw anything but the bacon")) == :unclear(:no_scrap)
  expect parse("say nothing") == :act(:deed(:listen))
  expect parse(each("no, hide!", "oh no, hide!")) == :act(:deed(:hide))
  expect parse("Can't you speak?") == :act(:ask(:open(:other)))
}

test "no action is taken when the campers say that they won't take it" {
  action = each(all_actions().filter(action => action is not :ask(_)))
  line = line_for(action)
  for will in ["do", "ca", "wo", "should", "must", "would", "could", "dare", "need", "sha"] {
    expect parse("we {will}n't {line}") == :unclear(:negative)
  }

  for refusal in ["do not", "cannot", "never", "refuse to", "had better not", "have no wish to"] {
    expect parse("we {refusal} {line}") == :unclear(:negative)
  }
}

test "a scrap that the campers hold back is never thrown" {
  scrap = each(Scrap.all)
  for refusal in ["anything but", "anything except", "something, though not", "no more of"] {
    expect parse("throw {refusal} {scrap.noun}") == :unclear(:no_scrap)
  }
}

test "a question isn't mixed up with who it's shouted at" {
  expect parse(each("ask the eyes what they want", "What do the eyes want?"))
    == :act(:ask(:open(:purpose)))
  expect parse(each("shout at the eyes: who's there?", "say hello to the eyes"))
    == :act(:ask(:open(:name)))
  expect parse("talk to the eyes") == :act(:ask(:open(:other)))
  expect parse("shout into the dark, are you afraid of fire?")
    == :act(:ask(:whether(:fears(:fire))))
  expect parse(each("ask the eyes how many eyes it has", "What color are the eyes?"))
    == :act(:count_eyes)
}

test "every question means the same, wherever it's aimed" {
  question = each(all_questions())
  for speech in ["ask", "shout at", "call to", "whisper into", "yell across"] {
    for target in ["the eyes", "the dark", "the fire", "the big shape", "the thing in the trees"] {
      for pause in [" ", ", ", ": "] {
        expect parse("{speech} {target}{pause}{question.wording()}") == :act(:ask(question))
      }
    }
  }
}

test "a scrap of bacon is bacon" {
  expect parse(each("throw a scrap of bacon", "toss it the leftover bacon")) == :act(:throw(:bacon))
  expect parse(each("throw a shiny stone", "put down the marshmallow and throw a stone"))
    == :act(:throw(:stone))
  expect parse("throw a sweet at the rock") == :act(:throw(:marshmallow))
  expect parse("throw something shiny") == :act(:throw(:spoon))
  expect parse("throw something at the rock") == :unclear(:no_scrap)
  expect parse("Would you like a burning marshmallow?") == :act(:ask(:whether(:eats(:sweets))))
}

test "the scrap that's named is thrown, whatever other scraps are mentioned around it" {
  scrap = each(Scrap.all)
  thrown = Meaning.act(:throw(scrap))
  for kind in ["scrap of", "crumb of", "leftover", "shiny", "burning", "sweet", "tin", "wool"] {
    expect parse("throw a {kind} {scrap.name}") == thrown
  }

  for other in Scrap.all {
    expect parse("put down {other.noun} and throw {scrap.noun}") == thrown
    expect parse("throw {scrap.noun} at {other.noun}") == thrown
    expect parse("pick up {scrap.noun} and throw it at {other.noun}") == thrown
  }
}

test "a word that usually changes a line's meaning doesn't always" {
  expect parse("say we won't hurt you") == :act(:ask(:open(:harm)))
  expect parse("douse it with water") == :act(:deed(:bank))
  expect parse(each("take off my hat and shine the torch", "shine the torch to scare it away"))
    == :act(:deed(:shine))
  expect parse("is the fire low") == :unclear(:unknown)
}

test "any line can be parsed" (line: Text) { _ = parse(line) }
