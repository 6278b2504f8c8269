#!/bin/sh
# Runs README.md's examples as they're written, with the program that has been built already.
set -eu

project=$(dirname "$0")/..
cp -R "$project/example" example
mkdir tmp
printf '#!/bin/sh\nexec "$PROGRAM" "$@"\n' > tmp/readdress
chmod +x tmp/readdress

# Runs the commands below a heading, and saves all that they print in the file printed.
run_section() {
  sed -n "/^#* $1/,/^#/p" "$project/README.md" > section
  sed -n -e 's|^    \(cp \)|\1|p' -e 's|^    \(tmp/readdress \)|\1|p' section > commands
  sh -e commands > printed 2>&1 || { cat printed; exit 1; }
}

run_section 'Moving a host'
grep -q '^3 files would change$' printed
sed -n '/^```$/,/^```$/p' section | grep -v '^```$' > shown
tail -n "$(wc -l < shown)" printed | diff shown -

run_section 'Lowering the TTL first'
grep -qF 'mail.acme.example. 192.0.2.10, TTL 3600 -> 300' printed
grep -qF 'mail.acme.example. 198.51.100.7, TTL 300 -> 3600' printed
grep -qF '1h IN A    198.51.100.7    ; rack 3' tmp/staged/acme.example.zone

run_section "With the server's list"
grep -q '^3 files would change$' printed
