#!/bin/sh
# Runs tests/real_clock/main.stet as a program that imports the package, and checks what it prints.
set -eu
. test/support/importer.sh

copy_in tests/real_clock/main.stet src/main.stet
stet run src/main.stet >printed 2>logged || { cat logged; exit 1; }
grep 'Panic.*a bad driver' logged
printf 'braking: woke\nmoving: 2\nturning: woke\nmoving: 0\n' | diff - printed
