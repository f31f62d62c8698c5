# Notes

## Rules that must always hold
1. At least one creature fits everything we've been told so far.
2. The creature we see at dawn agrees with every clue, including how many eyes we counted.
3. If we repeat a test with the fire as it was, we get the same result.
4. A scrap or a question rules out every creature that would have done something else, and no other.
5. At dawn, every noise of the night is explained, by what that creature really did.
6. Dread builds early, and relief stays possible: a harmless creature always still fits.
7. An offer changes nothing: not the hour, the fire, the turn, the clues or the story that a seed
   tells.
8. "yes" does exactly what was just offered, once.
9. Before midnight, no outcome is calm if an eerie or dire one would keep the reserve.
10. Bets never sway the story. The same seed and actions give the same clues and the same creature,
    whatever is bet.
11. A bet that's announced as won or lost is so at dawn.
12. Each bet is settled once, and a winning one pays just what it was said to be worth, to the friend
    who placed it.
13. A yes that's given after two noes is as true as any other: the creature at dawn bears it out.
14. Until two noes turn a no into a yes, a seed tells just the story that it would without that rule.
15. Dawn comes early only for a line that README.md's rule for sleep allows, or at the end of the
    input.
16. `think` always lists what's left in the order that it has before any action, whatever the clues.

## Other rules
- A night is eight actions, of an hour each. A line that isn't understood takes no time.
- A test that can rule nothing out, such as a repeat, still takes its hour.
- Relief is promised: the creature at dawn is always harmless. But the tally and `think` count every
  creature that fits, harmless or not.
- A 10 pm guess at food, gait or fear may always be wrong.
- The fire, high or low, is a test's only condition.
- The fire is high for the first three actions, and for the three after it's fed. Banking makes it
  low at once. An action is judged by the fire as the prompt showed it, and that hour's noise is
  recalled under the same fire.
- Harmless means that it doesn't eat meat, or is the size of a teapot.
- The storyteller aims for eerie outcomes until midnight, dire ones until 3 am, and then calm ones.
  It gives up the mood sooner than leave itself too few creatures. Before midnight, its second
  choice is dire.
- When the last two knocked answers were both no, the next is yes if a harmless creature that fits
  would say so. That comes before the mood and before keeping enough creatures. If only harmful
  creatures would say yes, the answer is no, and the yes stays owed.
- A noise comes unasked after the actions at 10 pm, 1 am and 4 am. It rules nothing out.
- A count of the eyes is always exact.
- The creature can't speak. It knocks a true yes or no to a question about its size, food, gait or
  fear, and the question is narrated as it was understood. All remarks and questions that the
  storyteller has no topic for are one and the same test.
- A question about its eyes is a count. But "the eyes" can just mean the creature, as in "What do
  the eyes want?", and where a question is aimed is no part of it.
- A question about the creature is asked, even if it names a deed. "Can we sing?" is read as singing.
- A question is offered if "I" or "we" is the second word either with or without a friend's name, as
  in "Ann, I ask if it hops" and "Ann, can we eat the marshmallows?".
- A line is read as one thing, which is the first that it names. A greeting or a shout can lead into
  a question, and "wait, throw the bacon" is read as a throw.
- The whole line has to be plain, so one that names a second thing, or begins with "wait,", is
  offered. So is one with an emoji or a word that isn't in plain English letters.
- Any friend's name, in any case, is passed over at the start of a line if the rest is an action,
  whoever's turn it is, unless the line is a bet. So with Pat playing, "Pat hides" hides, and
  "pat it" still goes closer. A name alone may be a deed, so "Pat" and "Pat, go!" go closer too.
- A name isn't passed over where it begins a question about the creature, as in "Will it hide", "Can
  you sing" or "Will the creature get closer". After a pause, as in "Will, you hide", it's a name.
- "Shout a question" and "study it" name no action, and take no time. The first asks for the
  question, and the second isn't understood.
- A line of a million question marks takes no longer to read than a million bytes of words.
- An answer to an offer may have periods or exclamation marks right next to it, and spaces outside
  those. "yes?" and "yes please" are read afresh.
- Refusing to do something, or drawing back, as in "look away" or "we all go away", takes no time.
  A bare "Go away!" is shouted at the creature, and makes a din.
- Throwing water, sand, dirt or earth on the fire banks it. Throwing an ember on it, or anything else
  that isn't a scrap, feeds it. Any other scrap that's thrown on the fire isn't understood.
- The farewell goes by the explanations above it. The creature was fed if one says that it ate what
  was thrown, and frightened if one says that the campers set off its fear, even by a question.
- More than eight names, or a blank one, are refused with exit status 2 and one line on standard
  error. A name of only tabs or other whitespace is blank too.
- Scraps and firewood never run out.
- The rule for sleep in README.md is taken to the letter. A tab, a comma or a friend's name spoils
  the line, and so does a second space between its words.
- The end of the input brings dawn, as `sleep` does. `quit` reveals nothing.
- A bet can't be taken back, so it's placed only if each of its words belongs to one trait or is
  filler, such as "that" or "it". "I bet it's bigger than a pony" and "I bet it hops about" are
  refused as naming no trait.
- A bet may name a food or a fear as a question does, so "it eats bacon" is a bet that it eats meat.
- A bet drops an offer, even if it's refused.
- No word but a friend's name may come before a bet, though symbols and emoji may. With no Zed
  playing, "Zed bets it hops" isn't a bet.
- A line that begins with "bet" is never an action. So with a friend called Bet, "Bet hides" is
  refused as a bet, and "Bet bets it hops" is Bet's.
- A name before "bet" is always the bettor's. So with a friend called I or We, "I bet it hops" or
  "we bet it hops" is that friend's.
- A name that's given twice is one friend for betting, even if one has spaces around it. The prompts
  still spell it both ways.
- A bet that only a harmful creature could win is taken, and stays open while one of those fits.
- Dawn has no list and no totals if every bet was refused.
