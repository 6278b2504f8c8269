#!/bin/sh
# Tests the output and exit codes of the built program, $PROGRAM. It runs in an empty folder.
set -eu

# Runs a command, saves what it prints in the files out and err, and checks its exit code.
expect_exit() {
  expected_code=$1
  shift
  code=0
  "$@" > out 2> err || code=$?
  if [ "$code" != "$expected_code" ]; then
    echo "$*: expected exit code $expected_code, but got $code: $(cat err)"
    exit 1
  fi
}

expect_text() {
  grep -qF -- "$2" "$1" || { echo "expected '$2' in $1, but got: $(cat "$1")"; exit 1; }
}

mkdir zones
printf '@ 60 SOA ns root 7 1 2 3 4\nwww A 10.0.0.1\n' > zones/a.org.zone
printf '@ 60 SOA ns root 8 1 2 3 4\nwww A 10.0.0.2\n' > expected
chmod 640 zones/a.org.zone
ln -s a.org.zone zones/b.org.zone

expect_exit 0 "$PROGRAM" zones 10.0.0.1=10.0.0.2
diff expected zones/a.org.zone
expect_text err "b.org.zone isn't a plain file"

# The file keeps its mode, the link is still a link, and nothing else is left in the folder.
ls -l zones/a.org.zone | grep -q '^-rw-r-----'
test -L zones/b.org.zone
test "$(ls -A zones | wc -l)" -eq 2

# Nothing that's skipped stops a run, not even a link, a pipe or a large file.
mkdir zones/later
printf '$INCLUDE hosts\n' >> zones/a.org.zone
printf 'ftp A 10.0.0.3\n' > zones/hosts
mkfifo zones/later/pipe
truncate -s 100M zones/later/image
expect_exit 0 "$PROGRAM" zones 10.0.0.3=10.0.0.4 --skip later --skip b.org.zone
expect_text err "b.org.zone isn't a plain file"
expect_text err "later/pipe isn't a plain file"
expect_text err 'hosts changes. If a skipped zone includes it'

# A skipped file is searched to its end.
printf '\n$INCLUDE hosts\n' >> zones/later/image
expect_exit 1 "$PROGRAM" zones 10.0.0.4=10.0.0.5 --skip later
expect_text err 'later/image is skipped, but it includes hosts'

expect_exit 2 "$PROGRAM" missing 10.0.0.1=10.0.0.2
expect_text err 'no such file or folder'

expect_exit 0 "$PROGRAM" --help
expect_text out usage
