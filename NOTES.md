# Notes

## Open questions about the spec
- **Must every scrap and question rule something out?** It can't when all the creatures that are
  left would do the same thing, as on a repeat. So a test rules out exactly those that would have
  done something else, and the storyteller paces itself so that there are usually some.
- **Is relief promised, or only possible?** It's taken as promised: the creature at dawn is never
  one that would eat a camper.
- **What are a test's "conditions"?** Only whether the fire is high or low, which every prompt shows.

## Rules that must always hold
1. At least one creature fits everything we've been told so far.
2. The creature we see at dawn agrees with every clue, including how many eyes we counted.
3. If we repeat a test with the fire as it was, we get the same result.
4. A scrap or a question rules out every creature that would have done something else, and no other.
5. At dawn, every noise of the night is explained, by what that creature really did.
6. Dread builds early, and relief stays possible: a harmless creature always still fits.
