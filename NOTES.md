# Notes

## Rules that must always hold
1. At least one creature fits everything we've been told so far. A harmless one always does, and
   dawn always brings a harmless one.
2. The creature we see at dawn agrees with every clue, including how many eyes we counted and any yes
   that came after two noes.
3. If we repeat a test with the fire as it was, we get the same result.
4. A scrap or a question rules out every creature that would have done something else, and no other.
5. At dawn, every noise of the night is explained, by what that creature really did.
6. Dread comes before relief: until midnight, no outcome is calm if an eerie or dire one would leave
   enough harmless creatures.
7. An offer changes nothing: not the hour, the fire, the turn, the clues or the story that a seed
   tells. A "yes" then does exactly what was offered, once.
8. Bets never sway the story. The same seed and actions give the same clues and the same creature,
   whatever is bet.
9. Each bet is settled once, and dawn bears that out. A winning one pays just what it was said to be
   worth, to the friend who placed it, but for README.md's limit on accents.
10. Dawn comes early only for a line that README.md's rule for sleep allows, or at the end of the
    input. A tab, a comma, a friend's name or a second space between its words spoils such a line.
11. `think` always lists what's left in the order that it has before any action, whatever the clues.

## Other rules

### The story
- A test that can rule nothing out, such as a repeat, still takes its hour.
- The tally and `think` count every creature that fits, harmless or not.
- The storyteller gives up the hour's mood sooner than leave itself too few creatures.
- A 10 pm guess at food, gait or fear may always be wrong.
- Scraps and firewood never run out.
- The farewell counts the creature as frightened even if it was only a question that set off its fear.

### Reading a line
- A line is read as the first thing that it names. A greeting or a shout can lead into a question,
  and "wait, throw the bacon" is read as a throw.
- A line is offered if it names a second thing, begins with "wait,", or has an emoji or a word that
  isn't in plain English letters.
- An answer to an offer may have periods or exclamation marks right next to it, and spaces outside
  those. "yes?" and "yes please" are read afresh.
- "Shout a question" and "study it" name no action, and take no time. The first asks for the
  question, and the second isn't understood.
- Refusing to do something, or drawing back, as in "look away" or "we all go away", takes no time.
  A bare "Go away!" is shouted at the creature, and makes a din.
- Throwing water, sand, dirt or earth on the fire banks it. Throwing an ember on it, or anything else
  that isn't a scrap, feeds it. Any other scrap that's thrown on the fire isn't understood.
- A line of a million question marks takes no longer to read than a million bytes of words.

### Questions
- The creature can't speak, and knocks only for a question about its size, food, gait or fear. A
  question is narrated as it was understood. All remarks and questions that the storyteller has no
  topic for are one and the same test.
- A question about its eyes is a count. But "the eyes" can just mean the creature, as in "What do
  the eyes want?", and where a question is aimed is no part of it.
- A question about the creature is asked, even if it names a deed. "Can we sing?" is read as singing.

### Names
- More than eight names, or one that's empty or all whitespace, are refused with exit status 2 and
  one line on standard error.
- Any friend's name, in any case, is passed over at the start of a line if the rest is an action,
  whoever's turn it is. So with Pat playing, "Pat hides" hides, while "Pat", "Pat, go!" and "pat it"
  go closer. A word isn't a name where it begins a question about the creature, as in "Will it hide",
  or says who is leaving, as in "We go away". After the pause in "Will, you hide", it is one. The
  second word of a question is counted both with the name and without it, so "Ann, I ask if it hops"
  and "Ann, can we eat the marshmallows?" are both offered.
- A name before a bet is always the bettor's, even if the friend is called I or We. No other word may
  come before a bet, though symbols and emoji may. With no Zed playing, "Zed bets it hops" isn't a bet.
- A name that's given twice is one friend for betting, even if one has spaces around it. The prompts
  still spell it both ways.

### Bets
- A line that begins with "bet" is never an action. So with a friend called Bet, "Bet hides" is
  refused as a bet, and "Bet bets it hops" is Bet's.
- A bet can't be taken back, so it's placed only if each of its words belongs to one trait or is
  filler, such as "that" or "it". "I bet it's bigger than a pony" and "I bet it hops about" are
  refused as naming no trait.
- A bet may name a food or a fear as a question does, so "it eats bacon" is a bet that it eats meat.
- A bet that only a harmful creature could win is taken, and stays open while one of those fits.
- Dawn has no list and no totals if every bet was refused.
