# Reviews

## 2027-01-07, of commit 9121795

### What was tried
- 4,000 random nights through the built program, with bets and up to three friends, judged by a
  separate model: every knock against the creature at dawn, repeated tests, refusals and winnings.
  In the 2,000 that had only yes-or-no questions, also the tally, each bet's worth and the yes after
  two noes. Nothing differed. The 22 given cases match byte for byte.
- About 250 lines by hand: two things in a line, denials, questions turned around, other alphabets,
  and friends whose names are words, overlap, or have control characters.
- Bad options, CRLF, no last newline, a folder as input, 30 MB of zero bytes, and the program piped
  into itself. Nothing panicked. The slowest line of a megabyte took 2 seconds, with eight friends.

### Bugs
**1. A line that says more than "sleep" can end the night at once.** With `--seed 3`, type any of
these at 10 pm:

    "Go to sleep," I sing
    "Go to sleep," I whisper
    Go to sleep, and I'll keep watch
    sleep, no wait, throw the bacon
    Sleep, what a stupid idea
    go to bed and listen

- The right answer: the night goes on. NOTES.md says "A line brings sleep only if it says nothing
  else", and `Go to sleep, little one` rightly gets "If you mean to give up the rest of the night,
  just type sleep." The first two lines are said to the creature, and the others keep someone
  awake or turn sleep down.
- What it did: "Somehow, watched all the while, you fall asleep.", and then dawn, with no offer. All
  eight hours are lost, the creature is revealed, and any open bets are settled.
- NOTES.md also says that a line is read as the first thing that it names, and src/commands.tests
  expects `go to sleep and count its eyes` to bring sleep. But any other line that names a second
  thing is offered first, as `sing, then sleep` is.

**2. Calling to a friend named Dawn ends the night.** With `--seed 3 Dawn Bo`, type `No, Dawn!`,
`Wait, Dawn!`, `Hey, Dawn` or `Dawn?`.

- The right answer: the night goes on, since none of these asks for sleep. Even `sleep?` doesn't end
  it. NOTES.md lets a name alone be a deed, which costs an hour, but neither help nor README.md says
  that "dawn" is a command.
- What it did: each brought sleep and dawn at once, as in bug 1.

### Known gaps that could hurt, for the owner to decide
- **A third no in a row.** The ticket's own seed 3 story still opens with three: `Are you small?`,
  `Do you hop?`, `Do you eat meat?`. Of the 360 creatures that fit, 72 would say yes, but all are
  harmful. This is the open question in NOTES.md. It came up in 42 of the 2,000 nights of questions.
- **A bet that can't be won is taken.** With seed 3, `Are you big?` gets yes, and `I bet it eats meat`
  is then "worth 5 marshmallows". Dawn never brings a big meat-eater, so the friend's one bet on food
  is wasted, though `think` still lists meat.
- **"Do you like...?" is asked as its opposite, with no offer.** With seed 3, after `Do you eat
  socks?` and `Do you hop?`, `Do you like the dark?` gets "One quick, eager knock. Yes.", from a
  creature that's terribly afraid of it. The only warning is that the story words the question as
  "Are you afraid of the dark?". `Do you like fire?` and `Do you like noise?` are read the same way.
- **A question about the campers can spend the hour, with no offer.** `Can we eat the marshmallows?`
  is asked as "Do you eat sweets?", `Can I climb up a tree?` as "Do you climb?", and `Can we attack
  it?` as "Are you going to hurt us?".
- **A bet passes over symbols, and can't be taken back.** `I bet it has >2 eyes` and `I bet it has
  2+ eyes` are both placed as bets on exactly two.

## 2027-01-07, a second review, of commit b88a6bd

The code is the same as in the review above, so that review's bugs are still open.

### What was tried
- 3,000 random nights, through this build and the one from before the ticket. In 863, the first
  difference was a no turned into a yes after two noes. The rest were the same byte for byte.
- On those nights: the fire in each prompt, the eyes in the picture, the width of each line, and that
  `think` never drops a trait of the creature at dawn. Their 183 different explanations were each
  read against the creatures that got them. Nothing was wrong.
- A real terminal, with Ctrl-D, Ctrl-C and arrow keys. Also prompts through a pipe, closed input,
  output that can't be written, and 100,000 lines of `think`. Nothing was wrong.
- About 150 lines by hand: answers to offers, quitting, drawing back, tending the fire, and names
  that are blank in Unicode, very long, or can be typed in two ways.

### Bugs
All are with `--seed 3`, at 10 pm.

**1. More lines end the night without asking for sleep.** Unlike those in the first bug above, none
of these goes on to a second thing.

    wait for dawn?
    Will we sleep
    sleep？              (with a full-width question mark)
    🚫 sleep
    不要 sleep           ("don't sleep")
    Will, go to bed      (with the friends Ann and Will)
    Will sleeps          (the same)

- The right answer: the night goes on. NOTES.md says "A line brings sleep only if it says nothing
  else". These ask about sleep, refuse it, or send one friend to bed. `sleep?` and `Ann sleeps`
  rightly get "If you mean to give up the rest of the night, just type sleep."
- What it did: "Somehow, watched all the while, you fall asleep.", and then dawn, with no offer.

**2. With a friend named Will, a question about the creature is done as a deed.** With the friends
Ann and Will, type `Will it get closer`, `Will it hide` or `Will it go away`, with no question mark.

- The right answer: it's offered as a question, and no time passes, as happens when no Will is
  playing. NOTES.md says "A question about the creature is asked, even if it names a deed". It passes
  over a name only "if the rest is an action", and "it get closer" is nothing that Will does.
- What it did: the campers went closer, hid, or beat the frying pan. Each spent the hour, with no
  offer.

**3. Going away makes a din.** Type `We go away`, `I go away` or `let's go away`.

- The right answer: no time passes, as with `We walk away`. NOTES.md says that drawing back takes no
  time.
- What it did: "You beat the frying pan on the kettle, and roar." That spent the hour, with no offer.

**4. A yes with a space next to its punctuation loses the offer.** Type `build a trap`, and then
`yes !`, `Yes .`, `y !` or `... yes`.

- The right answer: the fire is fed. NOTES.md says "An answer to an offer may have spaces, periods or
  exclamation marks around it".
- What it did: "The storyteller doesn't follow." The offer was dropped, so a plain `yes` next got the
  same reply. `no !` isn't understood either.

**5. A bet can be paid to the wrong friend, if an accent is typed as its own character.** This is
rare. With the friends Zoë and Zoe:

    printf 'Zoe\xcc\x88 bets it has two eyes\ncount its eyes\n' | tmp/main --seed 3 Zoë Zoe

- The right answer: Zoë wins. The line reads "Zoë bets it has two eyes", and it's her turn too. Rule
  12 in NOTES.md pays "the friend who placed it".
- What it did: "Zoe bets that it has two eyes", and at dawn, "Marshmallows won: Zoe 3, Zoë 0."
  With no Zoe playing, a bet that spells Zoë that way isn't understood.

### Known gaps that could hurt, for the owner to decide
- **Two noes can make a bet a sure thing.** `Do you eat socks?` twice, `I bet it hops`, and then
  `Do you hop?` won 4 marshmallows on each of 200 seeds. Without the two noes, it lost on each. It's
  what the ticket asks for, but a friend whose turn follows two noes can pick a trait and win on it.
- **A doubtful quit is still a quit.** `quit?`, `Exit?` and `Hey, quit!` end the program at once, and
  the creature is never revealed. With a friend called Q, so do `Q?` and `No, Q!`.
- **Water has to be thrown.** NOTES.md says "Water, sand or earth on the fire banks it", but `pour
  water on the fire`, `put sand on the fire` and `kick dirt on the fire` aren't understood. Nor is
  `put a stick on the fire`. No time is lost.
- **Feeding the embers throws one.** `feed the embers` and `feed the coals` flick an ember at the
  creature, and spend the hour with no offer. `feed the flames` gets "Throw which?".
- **An emoji before a bet is passed over.** NOTES.md says "Only a friend's name may come before a
  bet". But with the friends 🦊 and 🐼, `🐻 bets it hops` is placed for 🦊, and can't be taken back.
