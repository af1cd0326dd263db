#!/bin/sh
# Stet only limits a package's code where a program has imported it, so the package's own tests
# can't see those limits. This runs all the tests in tests/ again, in such a program.
set -eu
. test/support/importer.sh

mkdir src/support
for file in $(cd "$package/tests" && ls *.tests support/*.tests); do
  copy_in "tests/$file" "src/$file"
done

echo "pub const is_imported = true" >src/support/importing.tests
stet test src
