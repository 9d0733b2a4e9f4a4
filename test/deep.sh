#!/bin/sh
# Runs the built program on noisy captures of ten million samples, which it scans on every core and
# reads again in parts. The expected echoes were found by a search that scored every position.
set -eu

# Prints a capture with baseline $1 and a pulse of height $2 that lasts for $3 samples, and then
# echoes given as SAMPLE:SHARE. The noise is about 0.4% of the pulse, and the same on any machine.
capture() {
  awk -v baseline="$1" -v height="$2" -v size="$3" -v echoes="300000:1 $4" -v seed="$5" 'BEGIN {
    count = split(echoes, list, " ")
    for (e = 1; e <= count; e++) {
      split(list[e], echo, ":")
      for (k = 0; k < size; k++) level[echo[1] + k] += echo[2] * (4 * k * (size - k) / size / size) ^ 2
    }
    for (i = 0; i < 10000000; i++) {
      seed = seed * 16807 % 2147483647
      share = 0.014 * (seed / 2147483647 - 0.5)
      printf "%d\n", baseline + height * ((i in level) ? level[i] + share : share)
    }
  }'
}

# Examines a trace, saves what's printed in the files out and err, and checks the exit code.
examine() {
  code=0
  "$PROGRAM" "$1" reference connectors --rate 1000000 > out 2> err || code=$?
  [ "$code" = "$2" ] || { echo "$1: expected exit code $2, but got $code: $(cat err)"; exit 1; }
}

# Makes a pair of captures, and compares the faults in them with standard input.
check() {
  own='1000000:0.025 2000000:-0.2 3000000:0.015 6000000:-0.1'
  capture "$@" "$own" 1 > reference &
  capture "$@" "$own 4000001:0.1 5555555:-0.06 9000000:0.4" 2 > trace
  wait $!
  examine trace 1
  grep -E '^Fault|Echo' out > found
  diff - found
}

echo '1 door' > connectors

check 0 1500 50 <<'END'
Fault 1: damaged wire
  Echo          upright, 10.0% of the pulse, at sample 4000005
Fault 2: partial short
  Echo          inverted, 6.0% of the pulse, at sample 5555559
Fault 3: full break
  Echo          upright, 40.1% of the pulse, at sample 9000004
END

check 20000 40000 2000 <<'END'
Fault 1: damaged wire
  Echo          upright, 10.0% of the pulse, at sample 4000117
Fault 2: partial short
  Echo          inverted, 6.0% of the pulse, at sample 5555672
Fault 3: full break
  Echo          upright, 39.9% of the pulse, at sample 9000118
END

# A pipe can't be read again, so it's kept in memory.
mv out expected
cat trace | examine /dev/stdin 1
diff expected out

examine reference 0

# Of two bad lines that different cores find, the first is reported.
sed -e '7654321s/.*/65536/' -e '9000000s/.*/x/' trace > damaged
examine damaged 2
grep -q 'damaged: line 7654321:' err || { cat err; exit 1; }
