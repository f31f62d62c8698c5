import ./parser { parse }
import ../testing/game { heard }

test "the campers aren't made to do the opposite of what they said" {
  expect parse(each("walk away", "walk back to the road")) == :unclear(:no_escape)
  expect parse(each("look away", "turn off the flashlight", "take a log off the fire"))
    == :unclear(:negative)
}

test "however the campers draw back, they aren't taken closer, and no hour is spent" {
  deed = each(Deed.approach, :look, :shine)
  for phrase in verb_phrases(:deed(deed)).split(',') {
    expect parse("{phrase} away") is :unclear(_)
  }
}

test "however the campers say that they go away, it's the same as walking away" {
  campers = each("I", "We", "let's", "let’s", "lets", "let us", "Ann and I", "Ann, we", "ok we")
  for aside in ["", "all", "just", "all just", "now", "then", "please", "all together"] {
    for ending in ["", "!", " now", " again, please"] {
      for names in [["Ann", "Bo", "Cy"], ["I", "We", "Let's"]] {
        for verb in ["walk", "go"] {
          expect heard("{campers} {aside} {verb} away{ending}", names.map(name => copy name))
            == :unclear(:no_escape)
        }
      }
    }
  }
}

test "telling the creature to go away still makes a din" {
  line = each(
    "Go away!",
    "please just go away",
    "Ann, go away!",
    "we yell go away",
    "I shout: go away",
    "we bang the pans, go away!",
    "we scare it away",
  )
  expect heard(line, ["Ann", "We"]) == :act(:deed(:din))
  expect heard(each("we make it go away", "we clap as we go away"), []) == :offer(:deed(:din))
}
