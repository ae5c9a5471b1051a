#!/bin/sh
# Runs the built game, $PROGRAM, in an empty folder.
set -e

# A whole game ends by itself, and the same seed and lines give the same game.
{
  printf 'ship\notto tests\n'
  for _ in $(seq 25); do printf 'next\nnext\nship\npriya complaints\n'; done
  printf 'launch\n'
} > moves
"$PROGRAM" --seed 1 < moves > first
"$PROGRAM" --seed 1 < moves > second
cmp first second
grep -q 'The cash is gone' first
grep -q 'The lives of the bugs' first
grep -q 'reviews Crumb 1.0' first

# A whole game of promises, in which both outcomes reach the review.
{
  printf 'ship\n'
  for _ in $(seq 30); do printf 'next\ndeal\nship\notto deliver\n'; done
  printf 'launch\n'
} | "$PROGRAM" --seed 1 > out
test "$(grep -c 'You KEPT' out)" = "$(grep -c ' by week .*: kept\.$' out)"
grep -q ' by week .*: kept\.$' out
grep -q ' by week .*: broken\.$' out

# With a release every Friday, `releases` repeats all that `ship` printed, known issues included.
{
  for _ in $(seq 30); do printf 'ship\nnext\n'; done
  printf 'releases\n'
} | "$PROGRAM" --seed 1 > out
awk '/^== Crumb 0\.1:/ { pile++ } /^(==|$)/ { is_notes = /release notes/ } is_notes { print > ("notes" pile) }' out
cmp notes1 notes2
grep -q '^  \* Known issue: ' notes1
grep -q 'more, which give Crumb its character' notes1

# A game with no seed prints the one that plays it again.
"$PROGRAM" < moves > first
seed=$(sed -n 's/.*(game \([0-9]*\)).*/\1/p' first)
"$PROGRAM" --seed "$seed" < moves > second
cmp first second

# A 20 MB line, bytes that aren't text and 100,000 commands don't stop the game.
{
  head -c 20000000 /dev/zero | tr '\0' x
  printf '\n\377\376\000\n'
  yes status | head -n 100000
  printf 'next\n'
} | "$PROGRAM" --seed 1 > out
test "$(grep -c "That isn't a command" out)" = 2
grep -q 'Friday of week 1' out

# Through a pipe, each reply arrives while the game waits for the next line.
mkfifo to_game from_game
timeout 60 "$PROGRAM" --seed 1 < to_game > from_game &
exec 3> to_game 4< from_game
echo next >&3
is_answered=no
while read -r line <&4; do
  case "$line" in *'Friday of week 1'*) is_answered=yes; break ;; esac
done
test "$is_answered" = yes
echo quit >&3
cat <&4 > out
wait $!
