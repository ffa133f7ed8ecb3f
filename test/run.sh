#!/bin/sh
# Tests the exit codes of the built program, $PROGRAM. It runs in an empty folder.
set -eu

# Runs a command, saves what it prints in the files out and err, and checks its exit code.
expect_exit() {
  expected_code=$1
  shift
  code=0
  "$@" > out 2> err || code=$?
  if [ "$code" != "$expected_code" ]; then
    echo "$*: expected exit code $expected_code, but got $code: $(cat err)"
    exit 1
  fi
}

expect_text() {
  grep -qF -- "$2" "$1" || { echo "expected '$2' in $1, but got: $(cat "$1")"; exit 1; }
}

expect_exit 0 "$PROGRAM" --help
expect_text out usage
expect_exit 2 "$PROGRAM"

examples="$(dirname "$0")/../example"

# The first run in README.md.
expect_exit 0 "$PROGRAM" "$examples/pancakes" first
expect_text out 'Wrote 10 pages for 1 recipe.'
sed 's/<[^>]*>//g' first/pancakes.serves-8.metric.html > words
expect_text words 'Whisk 500 g flour, 4 eggs and 480 ml milk until smooth.'
expect_text words 'Stir in 240 ml milk, and fry in butter for 2 minutes a side.'
expect_text words '720 ml milk'

# Its larger example.
expect_exit 1 "$PROGRAM" "$examples/cake" site
expect_text out 'Wrote 22 pages for 1 recipe.'
expect_text out 'Beaten amounts are used in 1 size.'
expect_text err 'withheld 2 servings: vanilla extract'
expect_text site/chocolate-cake.10in-round.metric.html '<b>125 g</b> beaten large egg</span> (takes 3 large eggs)'
expect_text site/chocolate-cake.8in-square.metric.html '<b>125 g</b> flour'
expect_text site/chocolate-cake.serves-24.metric.html 'Heat the oven to 175°C (350°F).'

# Every link leads to a page.
for name in $(cat site/*.html | sed -n 's|.*href="\./\([^"]*\)".*|\1|p' | sort -u); do
  [ -f "site/$name" ] || { echo "a link to $name is broken"; exit 1; }
done

# A symbolic link in a page's place isn't followed.
mv site/index.html mine.html
ln -s ../mine.html site/index.html
expect_exit 3 "$PROGRAM" "$examples/cake" site
expect_text err 'index.html is in the way'
