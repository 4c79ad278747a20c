#!/bin/sh
# Plays seasons in the built program, $PROGRAM, on a real disk.
set -eu

# A whole season in one run, and again with a run for each line.
for turns in 17 16 23 10 40; do yes auto | head -n "$turns"; echo again; done > lines
"$PROGRAM" jellyfish --seed 27 --season whole < lines > out
grep -q '^Total: you 8, rival 8$' out
while read -r line; do
  echo "$line" | "$PROGRAM" jellyfish --seed 27 --season pieces > out
done < lines
cmp whole pieces
grep -q '^The season is drawn\.$' out

# Whatever has been shown when the program is killed has been saved.
mkfifo keys
"$PROGRAM" jellyfish --seed 16 --season killed < keys > out &
game=$!
exec 3> keys
printf 'g\ng\nu\n' >&3
for try in $(seq 600); do
  if grep -q 'Turn 4 of 40' out; then break; fi
  sleep 0.1
done
kill -9 "$game"
wait "$game" 2> /dev/null || true
exec 3>&-
"$PROGRAM" --season killed < /dev/null | grep -q '^Turn 4 of 40  |  you are at h5  |'

# A missing folder, a folder in place of a file, and a file that never ends.
mkdir folder
for file in nowhere/s folder /dev/zero; do
  code=0
  "$PROGRAM" jellyfish --season "$file" < /dev/null > out 2> error || code=$?
  test "$code" = 2
  grep -q '^jellyfish: .*season' error
  if grep -q 'Where the' out; then exit 1; fi
done
