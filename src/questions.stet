// What each creature does when it's shouted a question. None can speak, but all understand.
import ./creature { Appetite, Creature, Fear, Gait }
import ./fire { Fire }
import ./signs { Dread, Reaction, calm, dire, eerie }

pub type Question = whether(Guess) | open(Topic)

// A question that's answered truthfully, by one knock for yes or two for no.
pub type Guess = is_big | is_small | eats(Appetite) | moves(Gait) | fears(Fear)

pub spec fn is_true_of(guess: Guess, beast: Creature) -> Bool {
  match guess {
    :is_big => beast.bulk == :large or beast.bulk == :huge
    :is_small => beast.bulk == :tiny or beast.bulk == :middling
    :eats(appetite) => beast.appetite == appetite
    :moves(gait) => beast.gait == gait
    :fears(fear) => beast.fear == fear
  }
}

pub table Topic | wording: Str {
  name          | "Who's there?"
  purpose       | "What do you want?"
  harm          | "Are you going to hurt us?"
  hunger        | "Are you hungry?"
  fright        | "What are you afraid of?"
  company       | "Are you alone?"
  other         | "Did you hear me?"
}

// The question as it's narrated, so that an answer never depends on how it was typed.
pub fn Question.wording(self) -> Text {
  match self {
    :open(topic) => topic.wording
    :whether(:is_big) => "Are you bigger than I am?"
    :whether(:is_small) => "Are you smaller than I am?"
    :whether(:eats(appetite)) => "Do you eat {appetite.food}?"
    :whether(:moves(gait)) => "Do you {gait.verb}?"
    :whether(:fears(fear)) => "Are you afraid of {fear.cause}?"
  }
}

pub fn react(beast: Creature, question: Question, fire: Fire) -> Reaction {
  match question {
    :whether(guess) => to_guess(beast, guess)
    :open(:name) => to_name(beast)
    :open(:purpose) => to_purpose(beast, fire)
    :open(:harm) => to_harm(beast)
    :open(:hunger) => to_hunger(beast)
    :open(:fright) => to_fright(beast, fire)
    :open(:company) => to_company(beast)
    :open(:other) => to_other(beast)
  }
}

fn to_guess(beast: Creature, guess: Guess) -> Reaction {
  size = "it is the size of {beast.bulk.likeness}"
  (is_yes, truth) = match guess {
    :is_big => (beast.is_big(), size)
    :is_small => (not beast.is_big(), size)
    :eats(appetite) => (beast.appetite == appetite, "it eats {beast.appetite.food}")
    :moves(gait) => (beast.gait == gait, "it {beast.gait.habit}")
    :fears(fear) => (beast.fear == fear, "it fears {beast.fear.cause}")
  }

  Reaction {
    sign: :knocks(is_yes, answer_dread(guess, is_yes)),
    reason: "It was proud to know the answer: {truth}.",
  }
}

table answer_dread(guess: Guess, is_yes: Bool) -> Dread {
  :is_big or :eats(:meat) | true  => :dire
  :is_big or :eats(:meat) | false => :calm
  :is_small or :fears(_)  | true  => :calm
  :is_small or :fears(_)  | false => :dire
  :eats(:embers)          | true  => :dire
  :eats(_)                | true  => :calm
  :moves(:hops)           | true  => :calm
  :moves(_)               | true  => :dire
  _                       | false => :eerie
}

fn to_name(beast: Creature) -> Reaction {
  mimic = dire("\"Who's there?\" says the dark, in very nearly your voice.")
  hiss = eerie("The answer is a long, thin hiss.")
  hoot = calm("After some thought, something says \"Hoo?\"")
  if beast.fear == :solitude {
    mimic.because("It hates being alone, and had been practicing all week for a conversation.")
  } else if beast.gait == :slithers {
    hiss.because("That is its name. Among those who slither, it's a very common one.")
  } else if beast.appetite == :embers {
    hiss.because("It opened its mouth to reply. It loves embers, and some steam got out.")
  } else if beast.eyes == :two {
    hoot.because("Having two eyes, it thought that it could pass for an owl.")
  } else {
    mimic.because("It thought that this was how you say good evening.")
  }
}

fn to_purpose(beast: Creature, fire: Fire) -> Reaction {
  stare = dire("The eyes travel slowly over the camp, and come to rest on you.")
  blaze = eerie("The eyes slide away from you, and fix on the fire.")
  whine = calm("It whines, on a hopeful, rising note, like a dog under a table.")
  if beast.appetite == :wool {
    stare.because("It loves socks. It was looking at your ankles.")
  } else if beast.appetite == :tin {
    stare.because("It loves spoons. There was one sticking out of your pocket.")
  } else if beast.appetite == :embers {
    blaze.because("It loves embers, and there you were, just letting them burn.")
  } else if beast.fear == :dark and fire == :low {
    blaze.because("It fears the dark, the fire was low, and it wished that you'd see to it.")
  } else if beast.is_big() {
    stare.because("It wanted {beast.appetite.food}, and you looked like the one in charge.")
  } else {
    whine.because("It wanted {beast.appetite.food}. It is small, and finds that begging works.")
  }
}

// The answer mustn't show whether it's harmless, or the night would be over at the first question.
fn to_harm(beast: Creature) -> Reaction {
  laugh = dire("A low, hitching sound begins. It is laughing.")
  sway = eerie("The eyes tilt slowly to one side, as though it's thinking it over.")
  gasp = calm("There's a gasp. You have never heard anything sound so offended.")
  if beast.appetite == :sweets or beast.appetite == :embers {
    laugh.because("Those were hiccups. It eats {beast.appetite.food}, and it eats them too fast.")
  } else if beast.fear == :noise {
    laugh.because("It was sobbing. It fears loud noises, and you would keep shouting.").scared()
  } else if beast.eyes == :seven {
    sway.because("It meant to shake its head. With seven eyes, half a shake makes it dizzy.")
  } else if beast.bulk == :tiny {
    laugh.because("It was laughing. It is tiny, and nobody had ever paid it such a compliment.")
  } else {
    gasp.because("It had been just about to ask you the same thing.")
  }
}

fn to_hunger(beast: Creature) -> Reaction {
  growl = dire("A growl rolls out of the trees. You feel it in your back teeth.")
  drip = eerie("Drip, says the dark. Drip. Drip.")
  burp = calm("There is a short silence, and a shorter burp.")
  if beast.is_big() and beast.eyes != :three {
    growl.because("That was its big, empty stomach, and it was mortified.")
  } else if beast.appetite == :tin {
    growl.because("That was its stomach. It loves spoons, but they do grind.")
  } else if beast.gait == :climbs or beast.gait == :slithers {
    drip.because("You'd made it think of {beast.appetite.food}, and its mouth was watering.")
  } else {
    burp.because("It had eaten before it came out, though it can always find room.")
  }
}

fn to_fright(beast: Creature, fire: Fire) -> Reaction {
  behind = dire("The eyes widen, and fix on something just behind you.")
  clicking = eerie("A quick, dry clicking starts up, like a great many knitting needles.")
  tremble = calm("A bush begins to tremble, and goes on trembling. Poor thing.")
  if beast.fear == :dark {
    behind.because("It fears the dark, and there was a great deal of that behind you.")
  } else if beast.fear == :fire and fire == :high {
    behind.because("It fears fire. The fire was high, and you were standing in front of it.")
  } else if beast.gait == :prowls or beast.eyes == :seven {
    clicking.because("You'd made it think of {beast.fear.cause}, and its teeth were chattering.")
      .scared()
  } else {
    tremble.because("You'd made it think of {beast.fear.cause}, and it had to hold on to a bush.")
      .scared()
  }
}

fn to_company(beast: Creature) -> Reaction {
  around = dire("A twig snaps to your left. Then one snaps, far off, to your right.")
  wail = eerie("A wail goes up, and wavers, and dies away among the trees.")
  shrug = calm("The eyes look left. The eyes look right. Something shrugs.")
  if beast.fear == :solitude {
    wail.because("It hates being alone, and you had to go and bring it up.").scared()
  } else if beast.bulk == :huge {
    around.because("There is only one of it. It's just so huge that those were its ends.")
  } else if beast.gait == :hops {
    around.because("It didn't know, so it hopped to both sides of the camp to check.")
  } else if beast.eyes == :three {
    around.because("It threw some fir cones about, so you'd think that it had brought friends.")
  } else {
    shrug.because("It was alone. It checked, though, to be polite.")
  }
}

fn to_other(beast: Creature) -> Reaction {
  mutter = dire("Something begins to mutter, fast and low, in no language that you know.")
  blink = eerie("The eyes blink. They do it one at a time.")
  chirp = calm("It chirps. It seems to feel that this settles the matter.")
  if beast.appetite == :wool or beast.appetite == :sweets {
    mutter.because(
      "It gave you a thorough answer, but with its mouth full of {beast.appetite.food}."
    )
  } else if beast.fear == :fire {
    mutter.because("It fears fire, and it took the chance to go through some safety rules.")
  } else if beast.eyes != :two {
    blink.because("It didn't know, so it tried a friendly wink, and lost its place.")
  } else {
    chirp.because("It hadn't been listening, but it didn't like to say so.")
  }
}
