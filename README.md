# Eyes Beyond the Fire

This is a campfire story for the terminal, which you can play alone or with friends. There are eyes
in the dark, and you have from 10 pm until dawn to do something about them. The storyteller hasn't
decided what they belong to. It holds 960 creatures, and lets go of those that don't fit what you've
been told. At dawn you meet one of those that are left, and every noise of the night is explained.

## How to play a night

    stet build
    tmp/main              # play alone
    tmp/main Ann Bo Cy    # take turns with friends, up to eight in all
    tmp/main --seed 3     # the same story whenever you type the same things

Type what you do, in your own words: throw it a scrap, shout a question, count its eyes, sing, hide
or tend the fire. What comes of it is a clue, and a tally then says how many creatures still fit.

Each action takes an hour, so a night has eight of them, and friends take an hour each in turn. After
the actions at 10 pm, 1 am and 4 am you also hear a noise, which rules nothing out.

The fire is high for the first three actions, and then burns low. `stoke the fire` makes it high for
the next three, and `bank the fire` makes it low until it's stoked. Each of those takes its hour too.
The creature may behave differently by a low fire, but the same action by the same fire always has
the same result.

Other lines take no time, and neither does one that isn't understood. `help` lists things to try.
`think` goes over the clues, and lists the choices that are left for each of the creature's five
parts: its size, eyes, gait, food and fear. `sleep` skips to dawn, and `quit` leaves without revealing
anything.

### An example
This is a short night with `tmp/main --seed 3`, from its first prompt. You type what follows each `>`.

    --- 10 pm. The fire is high. What do you do? ---

    > throw it some bacon
    You fling a rasher of bacon out past the edge of the light. You listen for it
    to land. It never lands.

    (That rules out 648. It could still be any of 312 creatures.)

    Time passes. Something creaks, and stops, and creaks again.

    --- 11 pm. The fire is high. What do you do? ---

    > sleep
    Somehow, watched all the while, you fall asleep.

    --- Dawn ---

    The dark thins to gray, the gray to green, and there it is, blinking: the
    Common Lonesome Spoondangler.

          ======@======
          .-----|-----.
          (   O O O   )
          (    \_/    )
          (           )
          '___________'

    It is the size of a sheepdog, and it has three eyes. It climbs from tree to
    tree, eats nothing but spoons, and is terribly afraid of being alone.

    And all at once, the night makes sense.

    10 pm, by a high fire. You threw the bacon. You listen for it to land. It
    never lands.
        It was up a tree, and the bacon landed on its head. It wore it for a
        while.

    10 pm, by a high fire. Time passed. Something creaks, and stops, and creaks
    again.
        It was trying out your spare camp chair, which it just fits.

    It gives the camp one last look, in case of spoons. Then it nods to you, as
    one does to a neighbor, and goes home to bed.

### When the storyteller isn't sure
A line is read by its keywords. It's acted on at once only if each of its words belongs to that
action, or is filler, such as "we", "the", "some", "it" or "please". Otherwise the reading is offered
first, and no time passes. `build a trap` gets this:

    The storyteller heard: You fed the fire.
    Type yes if that's right, or say what you do instead.

If the very next line is `yes` or `y`, the action is taken. `no` or `n` declines it, and any other
line drops the offer and is read afresh. A remark or question with no topic is always offered, except
"Did you hear me?" itself. What `help` and this page suggest is acted on at once, and so are the
questions as the story words them and the bare name of a scrap.

Asking whether it likes something that it might fear is offered too, since `Do you like the dark?` is
put as "Are you afraid of the dark?". So is any question in a line whose second word is "I" or "we",
such as `Can we eat the marshmallows?`.

### A yes after two noes
The creature answers a yes-or-no question by knocking. When the last two both got no, the next one
gets yes, whatever the hour's mood and however few creatures that leaves. With seed 3, `Do you eat
socks?` and `Do you hop?` get no, and so `Are you afraid of the dark?` gets this:

    "Are you afraid of the dark?" you shout. "Knock once for yes, twice for no!"
    One quick, eager knock. Yes.

It's as true as any other yes, and nothing marks it out. Every knocked no counts, whoever asked, and
even to a repeated question. Other actions don't break the run, a question that's only offered
doesn't count, and any yes starts the count afresh.

If no creature that fits would say yes, the answer is no, and the yes is still owed. The same goes if
only creatures that would eat a camper would say yes, since dawn always brings a harmless one. So
once you know that it's big, `Do you eat meat?` always gets no.

### Betting marshmallows
You can bet on what it is, which takes no time. Begin a line with "bet", "bets", "I bet" or "we bet",
and name one thing that `think` lists: "it's the size of a pony", "it has three eyes", "it hops",
"it eats socks" or "it fears the dark". The bet belongs to the friend whose name comes first, or else
to whoever's turn it is. With `--seed 3 Ann Bo`, `Bo bets it has two eyes` gets this:

    Bo bets that it has two eyes. That's worth 3 marshmallows.

A bet is worth as many marshmallows as `think` has choices for that part, so early bets win the most.
Each friend gets one bet on each of the five parts, and can't bet on what the clues have already
decided. A bet is won once every creature that fits has the trait, and lost once none has. Losing
costs nothing. If Ann now types `count its eyes`, this comes after the tally:

    Bo wins 3 marshmallows: it has two eyes.

`think` lists the bets. Dawn settles those that are still open, and adds up the winnings:

    Marshmallows won: Bo 3, Ann 0.

### Sleep
Sleep gives up the rest of the night. A line brings it only if the whole of it is "sleep", "go to
sleep" or "go to bed", alone or after "I", "we", "lets" or "let's" (with either apostrophe). It may be
in any case, with spaces, periods or exclamation marks around it. A line such as `sleep?`, `dawn` or
`wait for dawn` takes no time, and gets this:

    If you mean to give up the rest of the night, just type sleep.

The end of the input also brings dawn.

## Known limits
- A reading can be wrong, even one that's acted on at once. `Are you hurt?` is taken as "Are you
  going to hurt us?".
- Only the second word marks a question as being about the campers, so `Hey, can we eat the
  marshmallows?` is shouted at once, as "Do you eat sweets?".
- `yes !` and `... yes` drop an offer, because of the space between the word and its punctuation.
- A bet passes over symbols and emoji. `I bet it has >2 eyes` is a bet on exactly two, and with no
  friend called 🐻, `🐻 bets it hops` is placed for whoever's turn it is.
- With Zoë and Zoe playing, Zoë's bet goes to Zoe if her accent is typed as its own character.
- `pour water on the fire` isn't understood, though `throw water on the fire` banks it.
- `feed the embers` throws an ember to the creature.
- `quit?` quits, in spite of its question mark.
- Two noes can make a bet a sure thing, since you can bet on a trait and then ask about it.

## What's proved
These hold whatever is tried, and in whatever order. A *harmless* creature is one that doesn't eat
meat, or is the size of a teapot. Each outcome has a *mood*, which is eerie, dire or calm. The
storyteller aims for eerie until midnight, dire until 3 am, and then calm.

**The storyteller's record of clues**
- At least one creature fits every clue so far, and at least one that fits is harmless.
- The storyteller always has an outcome to give, and a creature to reveal.
- Each outcome rules out every creature that would have done something else, and no other. A noise
  rules out none, and no creature is counted twice.
- The same action, with the fire in the same state, never gives two different results.
- When the last two knocked answers were both no, a question gets yes if any harmless creature
  that fits would say so.
- That rule can turn a no into a yes, and does nothing else. Any other outcome, and the storyteller's
  dice, are just as they would be without it.
- Apart from such a yes, the outcome has the hour's mood if some outcome of that mood would leave
  enough harmless creatures. "Enough" falls from 220 at 10 pm to 1 at 5 am, as src/hours.stet lists.
- Before midnight, no yes is owed, and no outcome is calm if an eerie or dire one would leave enough.
- The creature that's revealed would have caused every clue, and isn't a meat-eater bigger than a
  teapot. It has as many eyes as were counted, and every yes or no that was knocked is true of it.

**From that record to the story**
- Each action, and any noise after it, goes into the record under the hour and the fire that the
  latest prompt showed. No earlier clue is changed or lost.
- An hour's paragraphs tell just those clues and any news of bets, with a tally that's worked out
  from how many creatures fitted before and after.
- `think` recalls every clue: its hour, its fire, what was done and what came of it.
- Dawn describes the creature that's revealed, and explains every clue by what that creature did to
  cause it.
- The creature counts as fed just when it's thrown its own food, and a noise that comes unasked never
  counts as your frightening it.
- The program never finishes normally without dawn, unless you quit.
- Each action moves the clock on by one hour. Dawn comes early only at the end of the input, or if
  the latest line passes the check for sleep, whoever is playing.
- The prompt before each action, each hour's paragraphs, what `think` says and the ending are all
  passed on to be printed.
- Spending an hour, recording a bet and choosing the creature never crash.

**Offers**
- An offer stands for just the next line. A yes then calls for the action that was offered, a no
  calls for none, and any other line is read as though there had been no offer.
- An hour is only spent on the action that the latest line called for, and so never on an offer.
- Each offer is passed on to be printed, and has the words that `think` would use.

**Bets**
- Bets never sway the story. Placing one changes nothing but the list of bets, and that list makes no
  difference to an hour's clues, to later chances, or to what dawn says up to the farewell.
- A bet is taken just when some creatures that fit have the trait and some don't, and that friend has
  no bet on that part. Otherwise the night stays as it was. Either reply is passed on to be printed.
- When a trait can't be, the storyteller finds the clue that ruled out the last creature that had it.
- No hour changes a bet's friend, its trait or the worth that its reply gave.
- A bet is won when every creature that fits has the trait, and lost when none has. It then stays
  that way, and the creature at dawn bears it out. Dawn leaves none open.
- An hour has news of bets just when it settles one that was open.
- A friend's winnings are the worth of each of that friend's bets that's true of the creature, once.

**Where the proofs stop**
- Apart from that check for sleep, they begin once a line has been read as an action, a bet, a yes, a
  no or quit. They end where paragraphs are handed over to be printed.
- They don't read English, yours or the story's. What a creature "would do" is whatever
  `trials.react` says, and a sentence that said the wrong thing would still pass them.
- They say what an action, a bet or `think` does when it's carried out, and not that it is.
- The rules on a yes after two noes and on mood go by the storyteller's own list of the harmless
  creatures that fit.

## What's only tested
Generated nights are played through the whole program and judged by the printed page. They test that:
- Each action, bet or `think` that you type is carried out, and just once.
- The tally's words and numbers match the creatures that fit the page.
- The five lines of possibilities in `think` offer all that fits and nothing else, always in the same
  order.
- The creature that dawn names did all that was printed, and the explanations are printed whole and
  in order.
- A third no in a row is printed just when no harmless creature that fits would say yes. This is also
  the test that the storyteller's list of harmless creatures leaves none out.
- Offers leave the story just as it would have been, and yes does what typing the action plainly
  does, once.
- Each bet's owner, its worth or its refusal with any clue that's quoted, its one announcement, the
  list and the totals are as a plain model has them. The rest of the page is as it would be with no
  bets.

Every creature is tried with every action and both states of the fire, to test that:
- The printed answer to each of the fifteen yes-or-no questions agrees with the description at dawn,
  a count prints the right number, and different outcomes read differently.
- The farewell says that it was fed, or frightened, just when an explanation above it does. This goes
  by lists of phrases, and several actions together are only sampled.
- The wording of an explanation suits the creature. Each is searched for telltale phrases, such as
  "hopped" or "fears fire".

The rest is tested by samples or examples:
- Dread builds and then eases, and the creature usually stays undecided until dawn. This is measured
  over 200 nights, and a single night can go against it.
- Typed lines are understood. Actions are tried in pairs, refused, asked about and aimed elsewhere,
  in a few wordings each. "We go away" takes no time, and "Will it hide" is read the same whoever is
  playing.
- The check for sleep matches the rule under "Sleep", and a line that passes it brings dawn. Each part
  of such a line is read in ways that the rule does and doesn't allow, in every combination.
- Bets are understood. Every trait is tried in its usual wordings, with every other trait, and denied.
- The right lines are offered. Every action is tried with stray words, with every other action, and
  after a friend's name. Every question is tried with "I" or "we" as the second word, and every fear
  with "like". What `help` and this page suggest is tried as it's written.
- Reading a line and writing out the dawn don't crash.
- More than eight names or a blank one are refused.
- Punctuation doesn't make a long line slow. A megabyte of short clauses that each have a keyword can
  still take a few seconds.
- The night's length, the fire and the noises are as this page says. The picture has the right number
  of eyes, and wrapping loses no words.

## Where things are
| In src/ | What it has |
|-|-|
| creature, signs, fire | What a creature is made of, what can be noticed of it, and the conditions |
| trials, and scraps, questions, deeds and noises | What each creature does about each thing, and why |
| storyteller, hours | The creatures that still fit, and the choice of an outcome for the hour |
| night, dawn | The turns, and the ending |
| traits | The choices that `think` lists, and that can be bet on |
| bets, friends | A bet's worth, how it stands and what it pays, and whose it is |
| main, page | Input and output |

| In src/reading/ | What it has |
|-|-|
| listener | What a typed line calls for, when that's offered, and the answer to an offer |
| sleep, naming, betting | Whether a line asks for sleep, begins with a friend's name, or is a bet |
| parser, keywords, clauses | What any other line means, by the first thing that it names |
| question_forms, asking | Whether a line is a question, and which one |
| tending, retreat | The special cases of the fire, and of drawing back |
| plain | Whether each word of a line belongs to its action |
| replies | The help, and the replies to lines that can't be acted on |
| sentence | Finding phrases in a line |

A module's own tests are beside it. Tests that play the whole program are in src/play/, with a file
for each subject, and the helpers that tests share are in src/testing/. The scripts in test/ run the
built program. NOTES.md has the rules that must always hold, and the finer ones that this page leaves
out.
