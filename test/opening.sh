#!/bin/sh
# Runs the tests of what the server draws, which a plain `stet test` leaves out, after checking that
# they open every screen.
cd "$(dirname "$0")/.." || exit
for path in $(sed -n 's/.*) at "\([^"]*\)".*/\1/p' site/src/*.stet); do
  grep -qF "\`$path\`" src/opening.tests || { echo "List $path in src/opening.tests."; exit 1; }
done
exec stet test --thorough --browser src/opening.tests
