#!/bin/bash
# Times the built program, $PROGRAM, on lines of a million bytes.
set -e

# Prints the milliseconds of processor time that a line of this text, repeated, takes.
time_for() {
  yes "$1" | tr -d '\n' | head -c 1000000 > line
  TIMEFORMAT=%3U
  { time "$PROGRAM" < line > story; } 2> seconds
  grep -q '^--- Dawn ---' story && echo $((10#$(tr -d '.,' < seconds)))
}

# Expects a line of the first text to take no longer than the limit, in milliseconds.
expect_within() {
  took=$(time_for "$1")
  echo "'$1' took $took ms, of $2"
  test "$took" -le "$2"
}

words=$(time_for 'la ')
expect_within '?' "$words"

# No other run of punctuation is slower than words either.
for marks in '? ' '?!' '?,' '.' ',' ';' '!' '-'; do expect_within "$marks" "$words"; done

# Nor does it cost much to cut the words into as many clauses as possible. The word
# "go" could begin a verb, so this line is searched in full.
searched=$(time_for 'go ')
for clause in 'la?' 'la,' 'la.' 'and '; do expect_within "$clause" $((3 * searched)); done

# A bet is no slower than that, even if it goes on and on.
for bet in 'bet ' 'I bet it hops, '; do expect_within "$bet" $((3 * searched)); done
