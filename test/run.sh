#!/bin/sh
# Plays the built program, $PROGRAM, through a whole night in each role.
set -eu

for role in jellyfish hunter squid; do
  yes auto | head -n 40 | "$PROGRAM" "$role" --seed 1 > out
  grep -q "You are the $role" out
  grep -Eq '^(You win!|You lose\.|Nobody wins\.)$' out
done

# Bytes that aren't text, and a line of ten megabytes, are only bad orders.
{ printf '\377\376\n'; head -c 10000000 /dev/zero | tr '\0' x; printf '\nquit\n'; } |
  "$PROGRAM" hunter > out
test "$(grep -c "That isn't an order" out)" = 2
