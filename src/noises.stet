// Noises that come unasked. Every creature can account for each in its own way, so they set the
// mood without using up any of the mystery.
import ./creature { Creature }
import ./signs { Dread, Omen, Reaction }

pub table Noise | dread: Dread | text: Str {
  creaking      | :eerie       | "Something creaks, and stops, and creaks again."
  scratching    | :eerie       | "There is a slow scratching, like a fingernail on a door."
  scream        | :dire        | "A scream splits the wood from end to end, and is cut off short."
  digging       | :dire        | "You hear digging. It goes on for about as long as a grave would take."
  crooning      | :calm        | "Something croons a few wandering notes, over and over, to itself."
  thump         | :calm        | "There's a soft thump, and a sound remarkably like \"oof.\""
}

pub fn react(beast: Creature, noise: Noise) -> Reaction {
  Omen { dread: noise.dread, text: noise.text }.because(reason(beast, noise))
}

fn reason(beast: Creature, noise: Noise) -> Text {
  match noise {
    :creaking => match beast.bulk {
      :tiny => "It is tiny, and it had found that your bucket's handle makes a fine swing."
      :middling => "It was trying out your spare camp chair, which it just fits."
      :large => "It was leaning its weight on a birch, and trying to look casual."
      :huge => "It is huge, and at that size, your joints do that."
    }
    :scratching => match beast.gait {
      :prowls => "It had a burr between its toes, and then in each of its other feet."
      :hops => "It had an itch. With just the one foot, that means lying down first."
      :slithers => "It slithers, so when it has an itch, it has to go and find a stump."
      :climbs =>
        "It was sliding down its tree, very gradually, and hoping that nobody would notice."
    }
    :scream => match beast.fear {
      :fire => "It fears fire, and it had just met a firefly."
      :noise =>
        "It fears loud noises. An acorn fell, so it screamed, which frightened it into silence."
      :dark => "It fears the dark, and it had made the mistake of looking behind it."
      :solitude => "It hates being alone, and for a moment a bush had got between it and you."
    }
    :digging => match beast.appetite {
      :meat => "It loves meat, and it had buried a sausage somewhere around there in June."
      :sweets => "It loves sweets, and was planting a gumdrop, to see if it would come up."
      :wool => "It loves socks, and keeps a cellar. The older ones have more character."
      :tin => "It loves spoons, and had heard that metal comes out of the ground."
      :embers => "It loves embers, and was going through an old fire pit for leftovers."
    }
    :crooning => "It sings when it's feeling braver. That one is about {beast.appetite.food}."
    :thump => match beast.gait {
      :prowls => "It was so sleepy that it lost track of its feet."
      :hops => "It dozed off in the middle of hopping."
      :slithers => "It slithered over its own tail, and tripped. That isn't easy."
      :climbs => "It dozed off, and dropped out of its tree."
    }
  }
}
