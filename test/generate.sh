#!/bin/sh
# Moves a host beside the longest $GENERATE range that's allowed, and has longer ones refused.
set -eu

write_zone() {
  printf '@ 60 SOA ns root 7 1 2 3 4\nwww A 10.0.0.1\n$GENERATE %s h$ CNAME www\n' "$1" > zones/a.org
}

mkdir zones
write_zone 1-1000000
"$PROGRAM" zones 10.0.0.1=10.0.0.2 > report
grep -q '^www A 10.0.0.2$' zones/a.org

ulimit -t 2
for range in 0-1000000 1-2540000000; do
  write_zone "$range"
  code=0
  "$PROGRAM" zones 10.0.0.1=10.0.0.2 2> refusal || code=$?
  test "$code" -eq 1
  grep -q 'a.org:3: the range stands for more than 1,000,000 records' refusal
  grep -q '^www A 10.0.0.1$' zones/a.org
done
