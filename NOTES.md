# Notes

## Open questions about the spec
- **Must every scrap and question rule something out?** It can't when all the creatures that are
  left would do the same thing, as on a repeat. So a test rules out exactly those that would have
  done something else, and the storyteller paces itself so that there are usually some.
- **Is relief promised, or only possible?** It's taken as promised: the creature at dawn is never
  one that would eat a camper.
- **What are a test's "conditions"?** Only whether the fire is high or low, which every prompt shows.

## Rules that must always hold
1. At least one creature fits everything we've been told so far.
2. The creature we see at dawn agrees with every clue, including how many eyes we counted.
3. If we repeat a test with the fire as it was, we get the same result.
4. A scrap or a question rules out every creature that would have done something else, and no other.
5. At dawn, every noise of the night is explained, by what that creature really did.
6. Dread builds early, and relief stays possible: a harmless creature always still fits.

## Other rules
- A night is eight actions, of an hour each. A line that isn't understood takes no time.
- The fire burns low three hours after it was last fed, or at once when it's banked. An action is
  judged by the fire as the prompt showed it, and that hour's noise is recalled under the same fire.
- Harmless means that it doesn't eat meat, or is the size of a teapot. Dangerous creatures stay in
  the count of suspects, and in `think`, for as long as they fit.
- The storyteller aims for eerie outcomes until midnight, dire ones until 3 am, and then calm ones.
  It gives up the mood sooner than leave itself too few creatures.
- A noise comes unasked after the actions at 10 pm, 1 am and 4 am. It rules nothing out.
- A count of the eyes is always exact.
- The creature can't speak. It knocks a true yes or no to a question about its size, food, gait or
  fear, and the question is narrated as it was understood. Any question about eyes is a count. All
  remarks and questions that the storyteller has no topic for are one and the same test.
- A line does one thing, which is the first that it names.
- The farewell goes by the explanations above it. The creature was fed if one says that it ate what
  was thrown, and frightened if one says that the campers set off its fear, even by a question.
- Scraps and firewood never run out.
- The end of the input brings dawn, as `sleep` does. `quit` reveals nothing.
