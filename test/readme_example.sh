#!/bin/sh
# Runs README.md's first example as a user would, in a project that has added this package. It has
# to pass as it's shown, and with 20 minutes to fail with the whole picture that's shown after it.
set -eu
package=$(pwd)
scratch=$(mktemp -d)
trap 'rm -rf "$scratch"' EXIT
cd "$scratch"

# Prints README.md's first block of this language.
first_block() {
  awk -v language="$1" '$0 == "```" language { on = 1; next } on && /^```/ { exit } on' \
    "$package/README.md"
}

give_up() {
  echo "$1"
  cat report
  exit 1
}

cp "$package/package.stet" .
stet add "$package" drawn/timeline > report 2>&1 || give_up "the package can't be added"

first_block stet > example.tests
stet test example.tests > report 2>&1 || give_up "the example doesn't pass"

first_block stet | sed 's/plus(30m)/plus(20m)/' > example.tests
if stet test example.tests > report 2>&1; then give_up "the example passes with 20 minutes"; fi
picture=$(first_block text)
case $(cat report) in
  *"the results differ from the diagram
$picture
"*) ;;
  *) give_up "the report doesn't have README.md's picture" ;;
esac
