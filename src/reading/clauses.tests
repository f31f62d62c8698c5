import ./parser { parse }
import ../testing/samples { all_actions, line_for }

test "an interjection isn't read as a deed" {
  expect parse(each("wait, throw the bacon", "Look, just throw the bacon")) == :act(:throw(:bacon))
}

// The listener goes on to offer such a reading.
test "a line that names two things is read as the first" {
  expect parse("sing, and then throw the bacon") == :act(:deed(:sing))
  expect parse("throw the bacon, and then sing") == :act(:throw(:bacon))
  expect parse("count its eyes and go to sleep") == :act(:count_eyes)
}

test "what comes later in a line doesn't take the first thing's place" {
  expect parse("say hello and throw it a sock") == :act(:ask(:open(:name)))
  expect parse("ask who's there, and then count its eyes") == :act(:ask(:open(:name)))
  expect parse("Are you big? Do you climb?") == :act(:ask(:whether(:is_big)))
  expect parse("look, and then throw the bacon") == :act(:deed(:look))
  expect parse("shout, and then ask who's there?") == :act(:deed(:din))
  expect parse("throw it something and sit on a rock") == :unclear(:no_scrap)
}

test "of any two actions in one line, the first is the one that's read" {
  first = each(all_actions())
  for second in all_actions() {
    for joint in [" and ", " then ", ", then ", ", and then ", ". ", "; "] {
      expect parse(line_for(first) + joint + line_for(second)) == :act(first)
    }
  }
}

test "one thing can be said in several clauses" {
  expect parse(each("Hello? Are you hungry?", "are you cold and hungry", "shout, are you hungry?"))
    == :act(:ask(:open(:hunger)))
  expect parse(each("pick up a stone and throw it", "get up, then throw a stone"))
    == :act(:throw(:stone))
}
