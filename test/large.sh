#!/bin/sh
# Runs the built program's real vector code on two million samples, with a pulse of 12 bits and one
# of 16.
set -eu

# Prints a capture with a pulse of height $1 at sample 50, and then echoes given as SAMPLE:SHARE.
capture() {
  awk -v height="$1" -v echoes="50:1 $2" 'BEGIN {
    count = split(echoes, list, " ")
    for (e = 1; e <= count; e++) {
      split(list[e], echo, ":")
      for (k = 0; k < 19; k++) level[echo[1] + k] += echo[2] * height * (k < 10 ? k + 1 : 19 - k) / 10
    }
    for (i = 0; i < 2000000; i++) printf "%d\n", (i in level) ? level[i] : 0
  }'
}

echo '1 door' > connectors
cat > expected <<'END'
  Echo          upright, 20.0% of the pulse, at sample 700001
  Echo          inverted, 10.0% of the pulse, at sample 1234566
  Echo          upright, 60.0% of the pulse, at sample 1999960
END

for height in 1500 30000; do
  capture "$height" '' > reference
  capture "$height" '700001:0.2 1234566:-0.1 1999960:0.6' > trace
  code=0
  "$PROGRAM" trace reference connectors --rate 1000 > out || code=$?
  [ "$code" = 1 ] || { echo "expected exit code 1, but got $code"; exit 1; }
  grep Echo out | diff expected -
done

# The longest lead's wear is left out, and a break behind it counts from the plug.
capture 30000 '200:0.1 900:-0.1 1500050:0.4' > trace
cat > expected <<'END'
Fault 1: full break
  Distance      143844.77 to 152749.80 m, most likely 148297.27 m
END
code=0
"$PROGRAM" trace reference connectors --rate 1000 --lead 100 > out || code=$?
[ "$code" = 1 ] || { echo "expected exit code 1, but got $code"; exit 1; }
grep -E '^Fault|Distance' out | diff expected -

# Behind a splice, a reference has 14,000 echoes of over 2%, too many for the energy limit.
ripples() {
  awk '{ print (NR > 500000 && NR <= 1900000 && NR % 100 < 19) ? 500 : $1 }'
}

capture 30000 '1000:-0.333' | ripples > reference
capture 30000 '1000:-0.333 2000:0.444' | ripples > trace
code=0
"$PROGRAM" trace reference connectors --rate 1000 > out || code=$?
[ "$code" = 1 ] || { echo "expected exit code 1, but got $code"; exit 1; }
[ "$(grep '^Fault' out)" = 'Fault 1: full break' ] || { cat out; exit 1; }

# Folders of captures with their own gains and triggers are lined up and averaged.
mkdir traces references
capture 30000 '' > references/a
capture 27000 '' | sed 1,2d > references/b
capture 33000 '1500000:0.6' > traces/a
capture 24000 '1500000:0.6' | sed 1,7d > traces/b
cat > expected <<'END'
Lined up 4 captures: delays -7.00 to 0.00 samples, gains 80 to 110%.
  Echo          upright, 60.0% of the pulse, at sample 1500000
END
code=0
"$PROGRAM" traces references connectors --rate 1000 > out || code=$?
[ "$code" = 1 ] || { echo "expected exit code 1, but got $code"; exit 1; }
grep -E 'Lined|Echo' out | diff expected -

capture 30000 '' > traces/c
code=0
"$PROGRAM" traces/ references connectors --rate 1000 2> err || code=$?
[ "$code" = 2 ] || { echo "expected exit code 2, but got $code"; exit 1; }
grep -qF 'traces/c: it differs from the mean' err || { cat err; exit 1; }
