#!/bin/sh
# Moves 64,000 hosts that two views each have copies for, and look up in different zones afterward.
set -eu

mkdir zones
cat > list <<'LIST'
view world {
  zone a.org { type primary; file a; };
  zone 1.10.in-addr.arpa { type primary; file old.world; };
  zone 2.10.in-addr.arpa { type primary; file new.world; };
};
view office {
  zone a.org { in-view world; };
  zone 10.in-addr.arpa { type primary; file office; };
};
LIST

# The office already has the new record of every second host.
awk 'BEGIN {
  head = "$TTL 1h\n@ IN SOA ns.isp.net. root.isp.net. 7 1 2 3 4"
  print head > "zones/a"
  print head > "zones/old.world"
  print head > "zones/office"
  print head > "zones/head"
  print "$INCLUDE head" > "zones/new.world"
  for (n = 0; n < 64000; n++) {
    high = int(n / 256)
    low = n % 256
    print "h" n " A 10.1." high "." low > "zones/a"
    print low "." high " PTR h" n ".a.org." > "zones/old.world"
    print low "." high ".1 PTR h" n ".a.org." > "zones/office"
    if (n % 2) print low "." high ".2 PTR h" n ".a.org." > "zones/office"
    print "10.1." high "." low, "10.2." high "." low > "moves"
  }
}'

ulimit -t 30
code=0
"$PROGRAM" zones --config list --moves moves 2> refusal || code=$?
test "$code" -eq 1
test "$(grep -c '^readdress: office:.*view office would be left without it$' refusal)" -eq 32000

"$PROGRAM" zones --config list --moves moves --drop-blocked > report 2> notes
test "$(grep -c PTR zones/new.world)" -eq 32000
test "$(grep -c PTR zones/office)" -eq 32000
