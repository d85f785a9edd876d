#!/bin/sh
# Tests the output and exit codes of the built program, $PROGRAM. It runs in an empty folder.
set -eu

# Runs a command, saves what it prints in the files out and err, and checks its exit code.
expect_exit() {
  expected_code=$1
  shift
  code=0
  "$@" > out 2> err || code=$?
  if [ "$code" != "$expected_code" ]; then
    echo "$*: expected exit code $expected_code, but got $code: $(cat err)"
    exit 1
  fi
}

expect_text() {
  grep -qF -- "$2" "$1" || { echo "expected '$2' in $1, but got: $(cat "$1")"; exit 1; }
}

printf 'record r width=6\nnumber x 1-5 implied=4\n' > layout
printf 'x\n3.14159\n' > model
printf '31416 \n' > expected
expect_exit 0 "$PROGRAM" layout model --out deck
diff expected deck

ln -s model link
expect_exit 2 "$PROGRAM" layout model --out link
expect_text err 'is an input'

expect_exit 2 "$PROGRAM" layout missing --out deck
expect_text err 'no such file or folder'

expect_exit 0 "$PROGRAM" --help
expect_text out usage

# These take any bytes, but don't give them back.
mkfifo pipe
for output in /dev/null pipe; do
  expect_exit 2 "$PROGRAM" layout model --out "$output"
  expect_text err "can't be read back"
done

# A value doesn't become zero unless the warning about it gets out.
printf 'record r width=3\nnumber x 1-3 allow-zero\n' > layout
printf 'x\n1e-9\n' > model
if [ -c /dev/full ]; then
  expect_exit 3 sh -c '"$PROGRAM" layout model --out deck --top 0 2> /dev/full'
  diff expected deck

  # Nor is a total missed. This one has no other warning.
  printf 'record r width=4\nnumber a 1-2\nnumber b 3-4\nsum a b\n' > layout
  printf 'a,b\n0.06,0.06\n' > model
  expect_exit 3 sh -c '"$PROGRAM" layout model --out deck --top 0 2> /dev/full'
  diff expected deck
fi

# The deck can't take the map's place, even through links to a file that isn't there yet.
printf 'record r width=4\ninteger bus 1-4 ids=bus\n' > layout
printf 'bus\n104233\n' > model
mkdir folder
ln -s ../new folder/first
ln -s folder/first second
for names in 'new second' 'second new' 'second folder/first' 'new folder/../new'; do
  set -- $names
  expect_exit 2 "$PROGRAM" layout model --out "$1" --map "$2"
  expect_text err 'is the deck'
  test ! -e new
done

expect_exit 2 "$PROGRAM" layout model --out deck --map link
expect_text err 'is the model'
expect_exit 2 "$PROGRAM" layout model --out deck --map pipe
expect_text err "isn't a regular file"
diff expected deck

# A link to a map of its own is followed.
expect_exit 0 "$PROGRAM" layout model --out renamed --map second
expect_text new 'bus,104233,1'

# A lost warning leaves the map alone too.
if [ -c /dev/full ]; then
  printf 'record r width=7\ninteger bus 1-4 ids=bus\nnumber x 5-7\n' > layout
  printf 'bus,x\n104233,1e-9\n' > model
  expect_exit 3 sh -c '"$PROGRAM" layout model --out deck --map ids.csv 2> /dev/full'
  test ! -e ids.csv
fi
