// What each creature does about everything else that the campers can try.
import ./creature { Creature }
import ./fire { Fire }
import ./signs { Reaction, calm, dire, eerie }

pub table Deed | recap: Str                  | narration: Str {
  look         | "You looked."               | "You stare into the dark until it starts to have edges."
  listen       | "You listened."             | "You hold your breath, and listen."
  sing         | "You sang."                 | "You start a song. It comes out higher than you meant it to."
  din          | "You made a din."           | "You beat the frying pan on the kettle, and roar."
  hide         | "You hid."                  | "You crawl into the tent, and pretend that nobody's home."
  approach     | "You went closer."          | "You take three steps out from the fire, with one hand held out."
  shine        | "You shone the flashlight." | "You aim the flashlight. It's good for a second at a time."
  stoke        | "You fed the fire."         | "You heap on wood, and the flames leap up."
  bank         | "You banked the fire."      | "You rake ash over the coals, and the dark takes a step closer."
}

pub fn react(beast: Creature, deed: Deed, fire: Fire) -> Reaction {
  match deed {
    :look => to_look(beast, fire)
    :listen => to_listening(beast)
    :sing => to_song(beast)
    :din => to_din(beast)
    :hide => to_hiding(beast)
    :approach => to_approach(beast)
    :shine => to_flashlight(beast)
    :stoke => to_stoking(beast)
    :bank => to_banking(beast)
  }
}

fn to_look(beast: Creature, fire: Fire) -> Reaction {
  looming = dire("There is a shape behind the eyes. It goes up, and up.")
  smoke = eerie("All you can make out is a thread of mist, rising from below the eyes.")
  ear = calm("You make out the tip of an ear. It is, undeniably, fluffy.")
  if beast.bulk == :huge {
    looming.because("It really is that huge. And it was doing its best to slouch.")
  } else if beast.gait == :climbs {
    looming.because("Most of that was its tree.")
  } else if fire == :high and not beast.is_big() {
    looming.because("That was its shadow. It is small, but the fire was high.")
  } else if beast.appetite == :embers or beast.gait == :slithers {
    smoke.because("That was its breath. It was hiding the rest of itself rather well.")
  } else {
    ear.because("The rest of it is fluffy too.")
  }
}

fn to_listening(beast: Creature) -> Reaction {
  dragging = dire("Something heavy is being dragged through the leaves, all around the camp.")
  heartbeat = eerie("Thud. Thud. Thud. It is either your heart, or it isn't.")
  snore = calm("Faintly, with a whistle at the end, something is snoring.")
  if beast.gait == :slithers {
    dragging.because("It slithers. It was dragging itself, in search of somewhere less damp.")
  } else if beast.gait == :hops {
    heartbeat.because("It was hopping on the spot, to keep warm.")
  } else if beast.appetite == :tin or beast.appetite == :wool {
    dragging.because("That was its packed lunch: a sack of other campers' {beast.appetite.food}.")
  } else if beast.eyes == :two {
    heartbeat.because("It was nodding off, and its head kept bumping on a tree.")
  } else {
    snore.because("With {beast.eyes.name} eyes, it can take a nap and keep watch at once.")
  }
}

fn to_song(beast: Creature) -> Reaction {
  howl = dire("A howl rises over the second verse, and goes on long after you've stopped.")
  sway = eerie("The eyes begin to swing from side to side, like a pendulum.")
  hum = calm("By the chorus, something is humming along. It takes the harmony.")
  if beast.fear == :noise {
    howl.because("It fears loud noises. There is no kind way to say this.").scared()
  } else if beast.fear == :solitude {
    hum.because("It hates being alone, and it has always wanted to be in a choir.")
  } else if beast.is_big() {
    howl.because("It was joining in. With its big lungs, it can hold a note, though not a tune.")
  } else if beast.gait == :climbs or beast.gait == :slithers {
    sway.because("It was dancing, as far as anything can that {beast.gait.habit}.")
  } else {
    hum.because("It knew that one. The last campers sang it too.")
  }
}

fn to_din(beast: Creature) -> Reaction {
  charge = dire("Branches crack and splinter. It is moving very fast, and you can't tell where.")
  echo = eerie("You stop. Out in the trees, something beats the same rhythm back.")
  applause = calm("When you stop, there's a patter of what can only be applause.")
  if beast.fear == :noise {
    charge.because("It fears loud noises. It ran away, but it panicked and did so in a circle.")
      .scared()
  } else if beast.appetite == :tin {
    charge.because("It loves spoons, and it took that for the dinner gong.")
  } else if beast.gait == :climbs {
    charge.because(
      "It was so surprised that it let go of its tree, and met each branch going down."
    )
  } else if beast.eyes == :seven {
    applause.because("It thought that it was a concert. There wasn't a dry eye among the seven.")
  } else {
    echo.because("It was thumping a log with its tail. It thought that you were starting a band.")
  }
}

fn to_hiding(beast: Creature) -> Reaction {
  pressing = dire("The wall of the tent bulges slowly inward, an inch from your face.")
  rummage = eerie("Outside, one by one, your things are picked up and put down again.")
  counting = calm("It grunts twenty times, evenly, and goes to look behind the wrong bush.")
  if beast.fear == :solitude {
    pressing.because("It hates being alone, and it had come to lean on the last place it saw you.")
      .scared()
  } else if beast.gait == :prowls {
    pressing.because("It prowled up to see if you were ill, and caught its feet in the ropes.")
  } else if beast.appetite == :embers or beast.bulk == :tiny {
    counting.because("It thought that this was hide-and-seek, at which it has never won.")
  } else {
    rummage.because("It was looking for {beast.appetite.food}, and it tidied as it went.")
  }
}

fn to_approach(beast: Creature) -> Reaction {
  breath = dire("Hot breath falls on the back of your neck. You don't remember running back.")
  distance = eerie("The eyes draw back by exactly three steps. When you retreat, they follow.")
  nose = calm("Something cool and damp bumps your palm. It's a nose.")
  if beast.gait == :climbs {
    breath.because("It had climbed out overhead, and was hanging upside down to say hello.")
  } else if beast.bulk == :huge {
    breath.because("It is huge, and you had walked right under its chin.")
  } else if beast.fear == :solitude or beast.appetite == :sweets {
    nose.because("Your hand was warm, and sticky, and the best thing to happen all year.")
  } else {
    distance.because(
      "It is shy, but it didn't want to lose its place near the {beast.appetite.food}."
    )
  }
}

fn to_flashlight(beast: Creature) -> Reaction {
  red = dire("Before the beam dies, you see a mouth. It is dripping red.")
  wall = eerie("The beam lights up a patch of fur. You can't tell which part, or of how much.")
  tail = calm("You catch a glimpse of a tail. It is wagging.")
  if beast.fear == :dark {
    tail.because("It fears the dark, and that was the best second of its night.")
  } else if beast.appetite == :sweets {
    red.because("It loves sweets. You may find that you're out of jam.")
  } else if beast.appetite == :wool {
    red.because("It loves socks, and was partway through a red one.")
  } else if beast.gait == :hops {
    red.because("It had hopped face first into a patch of raspberries.")
  } else {
    wall.because("It had turned its back, to keep the light out of its {beast.eyes.name} eyes.")
  }
}

fn to_stoking(beast: Creature) -> Reaction {
  nearer = dire("Fire is meant to keep things away. The eyes come closer.")
  scream = eerie("The eyes shrink to slits, and there's a noise like a kettle.")
  bask = calm("The eyes droop, half shut, like a cat's on a windowsill.")
  if beast.fear == :fire {
    scream.because("It fears fire, and that was a scream, which it was trying to keep in.").scared()
  } else if beast.fear == :dark {
    nearer.because("It fears the dark, and it shuffled up gratefully to the light.")
  } else if beast.appetite == :embers {
    nearer.because("It loves embers. As far as it knew, you were cooking.")
  } else if beast.gait == :slithers {
    nearer.because("It slithers, and the ground gets very cold at night.")
  } else {
    bask.because("The warmth had just reached it.")
  }
}

fn to_banking(beast: Creature) -> Reaction {
  close = dire("When you can see again, the eyes are just across the fire from you.")
  keening = eerie("A thin keening starts up, right at the top of your hearing.")
  settle = calm("Something turns around three times, flops down, and yawns.")
  if beast.fear == :dark {
    close.because("It fears the dark, and it was huddling up to what little light you'd left.")
      .scared()
  } else if beast.fear == :fire {
    close.because("It fears fire, and at last it could come and meet you properly.")
  } else if beast.appetite == :embers or beast.eyes == :three {
    keening.because("It had been enjoying that fire, and it wished to complain.")
  } else {
    settle.because("It took that to mean bedtime.")
  }
}
