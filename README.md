# Eyes Beyond the Fire

A campfire story for the terminal. There are eyes in the dark, and you have from 10 pm until dawn
to do something about them. The storyteller hasn't decided what they belong to. It holds 960
creatures, and lets go of those that don't fit what you've been told. At dawn you meet one of those
that are left, and every noise of the night is explained.

    stet build
    tmp/main              # play alone
    tmp/main Ann Bo Cy    # take turns with friends
    tmp/main --seed 3     # the same story whenever you type the same things

Type what you do, in your own words: throw it a scrap, shout a question, count its eyes, sing, hide
or tend the fire. `help` has more, and `think` goes over the clues. With seed 3, `throw it some
bacon` gets this:

    You fling a rasher of bacon out past the edge of the light. You listen for it
    to land. It never lands.

    (That rules out 648. It could still be any of 312 creatures.)

And if you then `sleep`, dawn brings the Common Lonesome Spoondangler, and the truth:

    It was up a tree, and the bacon landed on its head. It wore it for a
    while.

## What's proved
These hold of the storyteller's record of clues, whatever is tried and in whatever order.
- At least one creature fits every clue so far, and at least one that fits is harmless.
- The storyteller always has an outcome to give, and a creature to reveal.
- Each outcome rules out every creature that would have done something else, and no other.
- The same test, with the fire in the same state, never gives two different results.
- The creature that's revealed is harmless, and would have caused every clue. It has as many eyes as
  were counted, and every yes or no that was knocked is true of it.
- An explanation at dawn comes from that creature's reaction, and that reaction is the one that
  caused the clue.

## What's only tested
- That the printed page matches that record, and that dawn leaves no clue out. Generated nights are
  played through the whole program, and checked against the creature that they describe.
- That the wording of an explanation suits the creature. Every creature's are searched for telltale
  phrases, such as "hopped" or "fears fire".
- That dread builds and then eases, and that the creature usually stays undecided until dawn. This
  is measured over 200 nights, and a single night can go against it.
- Understanding typed lines, the fire, the picture and the farewell.

## Where things are
| In src/ | What it has |
|-|-|
| creature, signs, fire | What a creature is made of, what can be noticed of it, and the conditions |
| trials, and scraps, questions, deeds and noises | What each creature does about each thing, and why |
| storyteller, hours | The creatures that still fit, and the choice of an outcome for the hour |
| night, dawn | The turns, and the ending |
| commands, asking, sentence | Reading a typed line |
| main, page | Input and output |
