#!/bin/sh
# Plays the built program, $PROGRAM, in an empty folder.
set -e

printf 'count\nthrow bacon\n' | "$PROGRAM" --seed 1 > story
grep -q '^You shade your face' story
grep -q '^11 pm, by a high fire. You threw the bacon' story
test -z "$(awk 'length > 78' story)"

# Neither bytes that aren't text nor a line of a megabyte can spoil the night.
{
  printf '\377\376\033[2J\n'
  yes 'la la la' | head -c 1000000 | tr '\n' ' '
  printf ' throw a sock\nyes\n'
} | "$PROGRAM" > story
grep -q '^10 pm, by a high fire. You threw a sock' story
