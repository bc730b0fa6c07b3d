#!/bin/sh
# Tries the built program, $PROGRAM, on what a real disk can hold. It runs in an empty folder.
set -eu

# Runs a command, saves what it prints in the files out and err, and checks its exit code.
expect_exit() {
  expected_code=$1
  shift
  code=0
  "$@" > out 2> err || code=$?
  [ "$code" = "$expected_code" ] || { echo "$*: exited with $code: $(cat err)"; exit 1; }
}

expect_text() {
  grep -qF -- "$2" "$1" || { echo "expected '$2' in $1, but got: $(cat "$1")"; exit 1; }
}

mkdir şiirler
printf 'Bağa girdim üzüme\nÇubuk battı gözüme\n' > 'şiirler/bağ bozumu.txt'
ln -s 'bağ bozumu.txt' şiirler/link.txt
expect_exit 0 "$PROGRAM" poem şiirler
expect_text out 'Bağa girdim | üzüme'
[ "$(grep -c Meter: out)" = 1 ]

# Names that only look like the way up to a parent folder.
mkdir -p dots/... dots/.hidden
for name in '...ve aşk.txt' ..txt .../a.txt .hidden/..b.txt .c.txt; do echo gel > "dots/$name"; done
expect_exit 0 "$PROGRAM" poem dots
expect_text out '[dots/...ve aşk.txt]'
expect_text out '[dots/..txt]'
expect_text out '[dots/.../a.txt]'
[ "$(grep -c Meter: out)" = 3 ]

mkfifo şiirler/pipe.txt
ln -s gone.txt şiirler/broken.txt
expect_exit 1 "$PROGRAM" poem şiirler
expect_text out 'Bağa girdim | üzüme'
expect_text err 'left out şiirler/pipe.txt'
expect_text err 'left out şiirler/broken.txt'

expect_exit 0 "$PROGRAM" --help
expect_text out usage
