#!/bin/sh
# Merges two addresses that have 2,000 names each. Comparing every name with every other is fine, but
# a check that did so for each name again would take minutes.
set -eu

mkdir zones
awk 'BEGIN {
  forward = "zones/a.org"
  reverse = "zones/0.0.10.in-addr.arpa"
  print "@ 60 SOA ns root 7 1 2 3 4" > forward
  print "@ 60 SOA ns root 7 1 2 3 4" > reverse
  for (n = 0; n < 2000; n++) print "first" n " A 10.0.0.1\nsecond" n " A 10.0.0.2" > forward
  for (n = 0; n < 2000; n++) print "2 PTR second" n ".a.org." > reverse
  for (n = 0; n < 2000; n++) print "1 PTR first" n ".a.org." > reverse
}'

ulimit -t 20
"$PROGRAM" zones 10.0.0.1=10.0.0.5 10.0.0.2=10.0.0.5 --drop-blocked > report 2> notes
test "$(grep -c '^5 PTR first' zones/0.0.10.in-addr.arpa)" -eq 2000
test "$(grep -c PTR zones/0.0.10.in-addr.arpa)" -eq 2000
test "$(grep -c "It's dropped" notes)" -eq 2000
