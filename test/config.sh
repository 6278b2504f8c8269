#!/bin/sh
# Runs --config on what a simulated machine can't show: a long list, links, a pipe and a huge file.
set -eu

# Writes 5,000 zones of their own and 5,000 parked ones into the folder $1, with the serial $2 and
# the hosts in 10.$3.0.0/16. Two views list them all.
write_zones() {
  mkdir "$1"
  echo 'view a { include zones.conf; }; view b { include zones.conf; };' > "$1/named.conf"
  awk -v folder="$1" -v serial="$2" -v net="$3" '
    function list(name, file) {
      print "zone " name " { type primary; file " file "; };" > (folder "/zones.conf")
    }

    BEGIN {
      head = "$TTL 1h\n@ IN SOA ns.isp.net. root.isp.net. " serial " 1 2 3 4"
      print head "\nwww A 10." net ".255.1" > (folder "/parked")
      print "10.1.255.1 10.2.255.1" > "moves"
      for (n = 1; n <= 2; n++) {
        print head > (folder "/rev" n)
        list(n ".10.in-addr.arpa", "rev" n)
      }

      for (n = 0; n < 5000; n++) {
        high = int(n / 256)
        low = n % 256
        print head "\nwww A 10." net "." high "." low > (folder "/c" n)
        close(folder "/c" n)
        print low "." high " PTR www.c" n ".org." > (folder "/rev" net)
        print "10.1." high "." low, "10.2." high "." low > "moves"
        list("c" n ".org", "c" n)
        list("p" n ".org", "parked")
        print "zone s" n ".org { type secondary; };" > (folder "/zones.conf")
      }
    }'
}

write_zones zones 7 1
write_zones expected 8 2
"$PROGRAM" zones --config zones/named.conf --moves moves > report
grep -q '^5,003 files changed$' report
test "$(grep -c '^parked: .* serial 7 -> 8$' report)" -eq 5000
diff -r expected zones

# Nothing that the list doesn't reach stops a run. The list itself may be anywhere.
mkdir small
printf '@ 60 SOA ns root 7 1 2 3 4\nwww A 10.0.0.1\n' > small/a
ln -s a small/link
mkfifo small/pipe
truncate -s 100G small/image
echo 'zone a.org { type primary; file a; };' > list
"$PROGRAM" small --config list 10.0.0.1=10.0.0.2 > report 2> notes
grep -q '^www A 10.0.0.2$' small/a
grep -q "link isn't a plain file" notes
grep -q "pipe isn't a plain file" notes

# A link or a pipe that it does name can't be opened.
for file in link pipe; do
  echo "zone a.org { type primary; file a; }; zone b.org { type primary; file $file; };" > list
  code=0
  "$PROGRAM" small --config list 10.0.0.2=10.0.0.3 2> refusal || code=$?
  test "$code" -eq 2
  grep -q "list:1: $file can't be opened" refusal
  "$PROGRAM" small --config list --skip "$file" 10.0.0.2=10.0.0.3 --dry-run > report 2> notes
done
