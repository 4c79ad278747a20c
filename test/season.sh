#!/bin/sh
# Plays seasons in the built program, $PROGRAM, on a real disk.
set -eu

# Waits for this text to be printed to this file.
wait_for() {
  for try in $(seq 600); do
    if grep -qs "$1" "$2"; then return; fi
    sleep 0.1
  done
  exit 1
}

# A whole season in one run, and again with a run for each line.
for turns in 17 16 23 10 40; do yes auto | head -n "$turns"; echo again; done > lines
"$PROGRAM" jellyfish --seed 27 --season whole < lines > out
grep -q '^Total: you 8, rival 8$' out
while read -r line; do
  echo "$line" | "$PROGRAM" jellyfish --seed 27 --season pieces > out
done < lines
cmp whole pieces
grep -q '^The season is drawn\.$' out

# Whatever has been shown when the program is killed has been saved.
mkfifo keys
"$PROGRAM" jellyfish --seed 16 --season killed < keys > out &
game=$!
exec 3> keys
printf 'g\ng\nu\n' >&3
wait_for 'Turn 4 of 40' out
kill -9 "$game"
wait "$game" 2> /dev/null || true
exec 3>&-
"$PROGRAM" --season killed < /dev/null | grep -q '^Turn 4 of 40  |  you are at h5  |'

# Of two windows that move together, one is kept, even if one began the season through a link.
ln -s shared link
mkfifo keys_a keys_b
"$PROGRAM" jellyfish --seed 27 --season link < keys_a > out_a 2> error_a &
a=$!
exec 3> keys_a
wait_for 'Your move' out_a
"$PROGRAM" --season shared < keys_b > out_b 2> error_b 3>&- &
b=$!
exec 4> keys_b
wait_for 'Your move' out_b
echo u >&3
echo d >&4
exec 3>&- 4>&-
code_a=0 code_b=0
wait "$a" || code_a=$?
wait "$b" || code_b=$?
case "$code_a $code_b" in
  '0 2') place=r3 refused=b ;;
  '2 0') place=r5 refused=a ;;
  *) exit 1 ;;
esac
grep -q "the season's file has changed" "error_$refused"
if grep -q 'Turn 2' "out_$refused"; then exit 1; fi
"$PROGRAM" --season shared < /dev/null | grep -q "^Turn 2 of 40  |  you are at $place  |"

# A folder or a pipe that takes the name has changed it too.
for make in mkdir mkfifo; do
  "$PROGRAM" --season "by_$make" < keys > "out_$make" 2> error &
  game=$!
  exec 3> keys
  wait_for 'Will you be' "out_$make"
  "$make" "by_$make"
  echo jellyfish >&3
  exec 3>&-
  code=0
  wait "$game" || code=$?
  test "$code" = 2
  grep -q "the season's file has changed" error
done

# A missing folder, a folder in place of a file, and a file that never ends.
mkdir folder
for file in nowhere/s folder /dev/zero; do
  code=0
  "$PROGRAM" jellyfish --season "$file" < /dev/null > out 2> error || code=$?
  test "$code" = 2
  grep -q '^jellyfish: .*season' error
  if grep -q 'Where the' out; then exit 1; fi
done
