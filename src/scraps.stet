// What each creature does when something is thrown to it.
//
// A reason has to be true of every creature that reaches its branch, in either state of the fire
// that does. Appetite comes first, since a creature always eats what it craves.
import ./creature { Creature }
import ./fire { Fire }
import ./signs { Reaction, calm, dire, eerie }

pub table Scrap | noun: Str       | narration: Str {
  bacon         | "the bacon"     | "You fling a rasher of bacon out past the edge of the light."
  marshmallow   | "a marshmallow" | "You lob a warm marshmallow toward the eyes."
  sock          | "a sock"        | "You peel off a sock, ball it up, and throw it into the dark."
  spoon         | "a spoon"       | "You send a tin spoon spinning into the trees."
  ember         | "an ember"      | "You flick an ember out of the fire, in a long red arc."
  crust         | "a crust"       | "You toss a crust of bread into the bracken."
  stone         | "a stone"       | "You throw a stone, just wide of the eyes."
}

pub fn react(beast: Creature, scrap: Scrap, fire: Fire) -> Reaction {
  match scrap {
    :bacon => to_bacon(beast)
    :marshmallow => to_marshmallow(beast)
    :sock => to_sock(beast)
    :spoon => to_spoon(beast)
    :ember => to_ember(beast)
    :crust => to_crust(beast, fire)
    :stone => to_stone(beast)
  }
}

fn to_bacon(beast: Creature) -> Reaction {
  crunching = dire("There is a wet snap, and then a long, slow crunching.")
  caught = eerie("You listen for it to land. It never lands.")
  sneeze = calm("Sniffing. A pause. Then a small, disgusted sneeze.")
  if beast.appetite == :meat {
    crunching.because("It loves meat, and nobody ever taught it to chew quietly.").fed()
  } else if beast.gait == :climbs {
    caught.because("It was up a tree, and the bacon landed on its head. It wore it for a while.")
  } else if beast.is_big() and beast.fear != :solitude {
    crunching.because("It backed away from the smell, and sat on a rotten log with all its weight.")
  } else if beast.eyes == :seven {
    caught.because("With seven eyes it never misses a catch. It had no idea what to do next.")
  } else {
    sneeze.because("It doesn't eat meat, and the pepper went straight up its nose.")
  }
}

fn to_marshmallow(beast: Creature) -> Reaction {
  choking = dire("Something gasps and smacks and gurgles, like a throat being held shut.")
  pale = eerie("A small pale shape rises off the ground, and hangs beside the eyes.")
  purr = calm("A low, rolling sound comes back to you. It is very like a purr.")
  if beast.appetite == :sweets and beast.is_big() {
    purr.because("It loves sweets. That was hardly a crumb to it, but it made it last.").fed()
  } else if beast.appetite == :sweets {
    choking.because("It loves sweets, and in its hurry it glued its own jaws together.").fed()
  } else if beast.gait == :slithers {
    choking.because("It slithered over the thing, stuck fast, and had to peel itself off.")
  } else if beast.gait == :hops {
    choking.because("It hopped right on it. That was its foot coming unstuck, again and again.")
  } else if beast.fear == :dark {
    pale.because("It fears the dark, and hoped that anything so white might work as a lamp.")
  } else if beast.eyes == :three {
    pale.because("It leaned in to look with its third eye, and came up with a sticky nose.")
  } else {
    purr.because("It doesn't eat sweets, but it isn't often given presents.")
  }
}

fn to_sock(beast: Creature) -> Reaction {
  ripping = dire("Something is torn apart out there, slowly, one sinew at a time.")
  breathing = eerie("You hear it draw in a long breath. It is learning your smell.")
  sigh = calm("There is some rummaging, and then a long, comfortable sigh.")
  if beast.appetite == :wool {
    ripping.because("It loves socks, and sucks them up by the thread, like spaghetti.").fed()
  } else if beast.bulk == :tiny {
    sigh.because("It is so tiny that it got inside, and was warm for the first time in weeks.")
  } else if beast.gait == :prowls or beast.gait == :hops {
    ripping.because("It tried the sock on. Its foot was several sizes too large.")
  } else if beast.fear == :solitude {
    sigh.because("It hates being alone, and it settled down with the sock for company.")
  } else {
    breathing.because("It took one sniff of that sock, and had to hold its breath.")
  }
}

fn to_spoon(beast: Creature) -> Reaction {
  scraping = dire("Metal shrieks on something hard. It sounds like a blade being sharpened.")
  doubled = eerie("Something glints beside the eyes, and turns slowly, over and over.")
  squeak = calm("The spoon clinks on a rock, and something lets out a startled squeak.")
  if beast.appetite == :tin {
    scraping.because("It loves spoons. It starts at the handle, and saves the bowl for last.").fed()
  } else if beast.fear == :noise {
    squeak.because("It fears loud noises, and it counts that as one.").scared()
  } else if beast.gait == :slithers {
    scraping.because("The spoon lodged under it, and it slithered off across the gravel.")
  } else if beast.eyes == :two {
    scraping.because("It has two eyes and no manners, and it was picking its teeth.")
  } else if beast.bulk == :tiny {
    squeak.because("When you are as tiny as that, a flying spoon is a serious matter.")
  } else {
    doubled.because(
      "It had found its own face in the spoon, upside down, and was trying to fix it."
    )
  }
}

fn to_ember(beast: Creature) -> Reaction {
  swallowed = dire("The ember lights up a row of teeth. Then it goes out.")
  carried = eerie("The ember lifts from the ground, and wanders off among the trees.")
  retreat = calm("There's a yelp and a scuffle, and the eyes reappear a long way back.")
  if beast.appetite == :embers and beast.fear == :fire {
    swallowed.because("It loves embers but fears fire, so it bolts them before it loses its nerve.")
      .fed()
      .scared()
  } else if beast.appetite == :embers {
    swallowed.because("It loves embers, and that one was done just right.").fed()
  } else if beast.fear == :fire {
    retreat.because("It fears fire, and you threw some at it.").scared()
  } else if beast.fear == :dark {
    carried.because("It fears the dark, and you had just given it a night-light.")
  } else if beast.is_big() {
    swallowed.because("It gave you a big, nervous smile, and its big, nervous breath blew it out.")
  } else {
    retreat.because("It is small and nosy, and it found out the hard way that embers are hot.")
  }
}

// Nothing eats bread, so what matters is how it gets to where the crust fell.
fn to_crust(beast: Creature, fire: Fire) -> Reaction {
  rush = dire("The bracken thrashes. It has gone straight past the bread, and toward you.")
  returned = eerie("A moment later the crust comes back, and lands neatly at your feet.")
  patting = calm("There's a busy little patting sound, like someone doing the gardening.")
  if fire == :low and beast.fear == :dark {
    rush.because("It fears the dark, the fire was low, and something had just flown at it.")
      .scared()
  } else if beast.gait == :hops {
    rush.because("It hopped over to look, and overshot. It has never been good at stopping.")
  } else if beast.fear == :solitude {
    returned.because("It hates being alone, and it hoped that this was a game.")
  } else if beast.gait == :climbs {
    rush.because("It leaned out from its tree to look, fell off, and rolled.")
  } else if beast.appetite == :tin or beast.appetite == :wool {
    returned.because(
      "It eats {beast.appetite.food}. It assumed that you'd dropped this by mistake."
    )
  } else {
    patting.because("It doesn't eat bread, so it buried the crust to spare your feelings.")
  }
}

fn to_stone(beast: Creature) -> Reaction {
  rising = dire("The eyes rise. They go on rising, until they are higher than the tent.")
  gone = eerie("The eyes go out. When they open again, they are somewhere else.")
  whimper = calm("Something whimpers, and you feel rather ashamed.")
  if beast.gait == :climbs {
    rising.because("It had been hanging from a low branch, and it climbed to a safer one.")
  } else if beast.bulk == :huge {
    rising.because("It is huge, and it had been lying flat so as not to alarm you.")
  } else if beast.fear == :noise {
    whimper.because("It fears loud noises, and the stone hit a hollow trunk.").scared()
  } else if beast.gait == :prowls {
    gone.because("It shut its eyes so that you couldn't see it, and prowled off on tiptoe.")
  } else if beast.eyes == :two {
    gone.because("It screwed its two eyes shut, and moved to where fewer stones were landing.")
  } else {
    whimper.because("The stone missed, but its feelings were hurt.")
  }
}
