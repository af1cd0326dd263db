#!/bin/sh
# Runs each example in README.md as a program that imports the package, and checks that it prints
# the text that's shown after it.
set -eu
. test/support/importer.sh

awk '
  /^```stet$/ { file = "example" ++count ".source"; next }
  /^```text$/ { file = "example" count ".shown"; next }
  /^```$/ { file = "" }
  file { print >file }
' "$package/README.md"

for example in example*.source; do
  cp "$example" src/main.stet
  stet run src/main.stet >printed
  diff "${example%.source}.shown" printed
done
