#!/bin/sh
# Moves a whole /16 in a folder of 1,000 customers' zones, and compares every file with one that was
# written from scratch for the new addresses.
set -eu

# Writes the zones into the folder $1, with the serial $2 and the hosts in 10.$3.0.0/16. Their
# address records have any TTL that $4 gives.
write_zones() {
  mkdir "$1"
  awk -v folder="$1" -v serial="$2" -v net="$3" -v ttl="${4:+$4 }" 'BEGIN {
    head = "$TTL 1h\n@ IN SOA ns.isp.net. root.isp.net. " serial " 1 2 3 4"
    print head > (folder "/1.10.in-addr.arpa.zone")
    print head > (folder "/2.10.in-addr.arpa.zone")
    for (customer = 0; customer < 1000; customer++) {
      file = folder "/c" customer ".org.zone"
      print head > file
      for (host = 0; host < 64; host++) {
        n = customer * 64 + host
        high = int(n / 256)
        low = n % 256
        print "h" host " " ttl "IN A 10." net "." high "." low " ; server\n IN MX 10 mail" > file
        print low "." high " IN PTR h" host ".c" customer ".org." > (folder "/" net ".10.in-addr.arpa.zone")
        print "10.1." high "." low, "10.2." high "." low > "moves"
      }
      close(file)
    }
  }'
}

write_zones zones 7 1
write_zones expected 8 2
"$PROGRAM" zones --moves moves --dry-run > preview
grep -q '^1,002 files would change$' preview
"$PROGRAM" zones --moves moves > report
grep -q '^1,002 files changed$' report
diff -r expected zones

write_zones lowered 7 1
write_zones expected_lowered 8 2 5m
"$PROGRAM" lowered --moves moves --ttl 5m > report
test "$(grep -c ', TTL 3600 -> 300$' report)" -eq 64000
diff -r expected_lowered lowered
