#!/bin/sh
# Tests the output and exit codes of the built program, $PROGRAM. It runs in an empty folder.
set -eu

# Runs a command, saves what it prints in the files out and err, and checks its exit code.
expect_exit() {
  expected_code=$1
  shift
  code=0
  "$@" > out 2> err || code=$?
  if [ "$code" != "$expected_code" ]; then
    echo "$*: expected exit code $expected_code, but got $code: $(cat err)"
    exit 1
  fi
}

expect_text() {
  grep -qF -- "$2" "$1" || { echo "expected '$2' in $1, but got: $(cat "$1")"; exit 1; }
}

examples=$(dirname "$0")/../examples
cp "$examples/boxed.json" "$examples/notched.json" .

expect_exit 0 "$PROGRAM" boxed.json
expect_text out 'Boxed 4-pin plug: PASS'

expect_exit 1 "$PROGRAM" notched.json
expect_text out 'FAIL, CLK touches before Shield'
expect_text views/side.svg 'Side view at 8.000° toward 229.236°'
expect_text views/end.svg 'End view at 8.000° toward 229.236°'

# A link that has an old view's name is removed, wherever it leads, but never what it leads to.
ln -s ../notched.json views/order-side.svg
ln -s order-end.svg views/order-end.svg
expect_exit 0 "$PROGRAM" boxed.json
[ ! -L views/order-side.svg ]
[ ! -L views/order-end.svg ]
cmp notched.json "$examples/notched.json"

# A view can't be saved through a link that loops, and the run stops before it removes anything.
mkdir looped
ln -s side.svg looped/side.svg
echo old > looped/order-end.svg
expect_exit 3 "$PROGRAM" boxed.json --out looped
expect_text looped/order-end.svg old

# The design is left even if it's named through such a link.
cp boxed.json views/real.json
ln -s real.json views/order-end.svg
expect_exit 0 "$PROGRAM" views/order-end.svg
cmp views/order-end.svg boxed.json

# A link in the views' folder can't lead out of it, and the message ends with what to do instead.
expect_link_refused() {
  expect_exit 2 "$PROGRAM" "$@"
  [ ! -s out ]
  tail -n 1 err > last
  expect_text last "name the design's real file or choose another --out"
}

mkdir linked
ln -s ../boxed.json linked/l.json
(cd linked && expect_link_refused l.json --out .)

# That goes for every way through such a link, and either piece of advice then works.
ln -s "$PWD/boxed.json" linked/absolute.json
ln -s .. linked/up
ln -s l.json linked/twice.json
ln -s linked/l.json into.json
for design in linked/l.json linked/absolute.json linked/up/boxed.json linked/twice.json into.json; do
  expect_link_refused "$design" --out linked
  expect_exit 0 "$PROGRAM" "$design" --out other
done
expect_exit 0 "$PROGRAM" boxed.json --out linked

# The default folder is off limits in that way even if the views go elsewhere.
ln -s ../boxed.json views/l.json
expect_link_refused views/l.json
expect_link_refused views/l.json --out other

# A passing design mustn't exit with 0 if its report was lost.
if [ -c /dev/full ]; then
  expect_exit 3 sh -c '"$PROGRAM" boxed.json > /dev/full'
  expect_text err 'the report is incomplete'
fi

expect_exit 2 "$PROGRAM" missing
expect_text err 'no such file or folder'

expect_exit 0 "$PROGRAM" --help
expect_text out usage
