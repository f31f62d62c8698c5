# Notes

## Open questions about the spec
- **Must every scrap and question rule something out?** It can't when all the creatures that are
  left would do the same thing, as on a repeat. So a test rules out exactly those that would have
  done something else. With eight different scraps and questions in a night, about one in ten rules
  out nothing at 1 am, and half do at 5 am. The hour is still spent. It could be given back instead.
- **Is relief promised, or only possible?** It's taken as promised: the creature at dawn is never
  one that would eat a camper. Yet the tally and `think` count such creatures for as long as they
  fit, so they offer some that dawn can't bring. They could be left out, or allowed at dawn.
- **May a first guess always be wrong?** To keep enough creatures, the storyteller always answers no
  to a 10 pm guess at the creature's food, gait or fear. A yes would leave the night less to decide.
- **What are a test's "conditions"?** Only whether the fire is high or low, which every prompt shows.

## Rules that must always hold
1. At least one creature fits everything we've been told so far.
2. The creature we see at dawn agrees with every clue, including how many eyes we counted.
3. If we repeat a test with the fire as it was, we get the same result.
4. A scrap or a question rules out every creature that would have done something else, and no other.
5. At dawn, every noise of the night is explained, by what that creature really did.
6. Dread builds early, and relief stays possible: a harmless creature always still fits.
7. An offer changes nothing: not the hour, the fire, the turn, the clues or the story that a seed
   tells.
8. "yes" does exactly what was just offered, once.
9. Before midnight, no outcome is calm if an eerie or dire one would keep the reserve.

## Other rules
- A night is eight actions, of an hour each. A line that isn't understood takes no time.
- The fire is high for the first three actions, and for the three after it's fed. Banking makes it
  low at once. An action is judged by the fire as the prompt showed it, and that hour's noise is
  recalled under the same fire.
- Harmless means that it doesn't eat meat, or is the size of a teapot.
- The storyteller aims for eerie outcomes until midnight, dire ones until 3 am, and then calm ones.
  It gives up the mood sooner than leave itself too few creatures.
- A noise comes unasked after the actions at 10 pm, 1 am and 4 am. It rules nothing out.
- A count of the eyes is always exact.
- The creature can't speak. It knocks a true yes or no to a question about its size, food, gait or
  fear, and the question is narrated as it was understood. All remarks and questions that the
  storyteller has no topic for are one and the same test.
- A question about its eyes is a count. But "the eyes" can just mean the creature, as in "What do
  the eyes want?", and where a question is aimed is no part of it.
- A question about the creature is asked, even if it names a deed. "Can we sing?" is taken as singing.
- A line is read as one thing, which is the first that it names. A greeting or a shout can lead into
  a question, and "wait, throw the bacon" is read as a throw.
- The whole line has to be plain, so one that names a second thing, or begins with "wait,", is
  offered. So is one with an emoji or a word that isn't in plain English letters.
- Any friend's name, in any case, is passed over at the start of a line if the rest is an action,
  whoever's turn it is. So with Pat playing, "Pat hides" hides, and "pat it" still goes closer.
- An answer to an offer may have spaces, periods or exclamation marks around it. "yes?" and
  "yes please" are read afresh.
- Refusing to do something, or drawing back, as in "look away", takes no time.
- Water, sand or earth on the fire banks it, and anything else but a scrap feeds it. So does an
  ember. Any other scrap that's thrown on the fire isn't understood.
- The farewell goes by the explanations above it. The creature was fed if one says that it ate what
  was thrown, and frightened if one says that the campers set off its fear, even by a question.
- More than eight names, or a blank one, are refused with exit status 2 and one line on standard
  error. A name of only tabs or other whitespace is blank too.
- Scraps and firewood never run out.
- A line brings sleep only if it says nothing else. "Pretend to sleep" takes no time.
- The end of the input brings dawn, as `sleep` does. `quit` reveals nothing.
