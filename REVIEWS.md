# Reviews

## 2027-01-07, of commit 9121795

### What was tried
- 4,000 random nights through the built program, with bets and up to three friends, judged by a
  separate model: every knock against the creature at dawn, repeated tests, refusals and winnings.
  In the 2,000 that had only yes-or-no questions, also the tally, each bet's worth and the yes after
  two noes. Nothing differed. The 22 given cases match byte for byte.
- About 250 lines by hand: two things in a line, denials, questions turned around, other alphabets,
  and friends whose names are words, overlap, or have control characters.
- Bad options, CRLF, no last newline, a folder as input, 30 MB of zero bytes, and the program piped
  into itself. Nothing panicked. The slowest line of a megabyte took 2 seconds, with eight friends.

### Bugs
**1. A line that says more than "sleep" can end the night at once.** With `--seed 3`, type any of
these at 10 pm:

    "Go to sleep," I sing
    "Go to sleep," I whisper
    Go to sleep, and I'll keep watch
    sleep, no wait, throw the bacon
    Sleep, what a stupid idea
    go to bed and listen

- The right answer: the night goes on. NOTES.md says "A line brings sleep only if it says nothing
  else", and `Go to sleep, little one` rightly gets "If you mean to give up the rest of the night,
  just type sleep." The first two lines are said to the creature, and the others keep someone
  awake or turn sleep down.
- What it did: "Somehow, watched all the while, you fall asleep.", and then dawn, with no offer. All
  eight hours are lost, the creature is revealed, and any open bets are settled.
- NOTES.md also says that a line is read as the first thing that it names, and src/commands.tests
  expects `go to sleep and count its eyes` to bring sleep. But any other line that names a second
  thing is offered first, as `sing, then sleep` is.

**2. Calling to a friend named Dawn ends the night.** With `--seed 3 Dawn Bo`, type `No, Dawn!`,
`Wait, Dawn!`, `Hey, Dawn` or `Dawn?`.

- The right answer: the night goes on, since none of these asks for sleep. Even `sleep?` doesn't end
  it. NOTES.md lets a name alone be a deed, which costs an hour, but neither help nor README.md says
  that "dawn" is a command.
- What it did: each brought sleep and dawn at once, as in bug 1.

### Known gaps that could hurt, for the owner to decide
- **A third no in a row.** The ticket's own seed 3 story still opens with three: `Are you small?`,
  `Do you hop?`, `Do you eat meat?`. Of the 360 creatures that fit, 72 would say yes, but all are
  harmful. This is the open question in NOTES.md. It came up in 42 of the 2,000 nights of questions.
- **A bet that can't be won is taken.** With seed 3, `Are you big?` gets yes, and `I bet it eats meat`
  is then "worth 5 marshmallows". Dawn never brings a big meat-eater, so the friend's one bet on food
  is wasted, though `think` still lists meat.
- **"Do you like...?" is asked as its opposite, with no offer.** With seed 3, after `Do you eat
  socks?` and `Do you hop?`, `Do you like the dark?` gets "One quick, eager knock. Yes.", from a
  creature that's terribly afraid of it. The only warning is that the story words the question as
  "Are you afraid of the dark?". `Do you like fire?` and `Do you like noise?` are read the same way.
- **A question about the campers can spend the hour, with no offer.** `Can we eat the marshmallows?`
  is asked as "Do you eat sweets?", `Can I climb up a tree?` as "Do you climb?", and `Can we attack
  it?` as "Are you going to hurt us?".
- **A bet passes over symbols, and can't be taken back.** `I bet it has >2 eyes` and `I bet it has
  2+ eyes` are both placed as bets on exactly two.
