#!/bin/sh
# Runs the tests of what the server draws, which a plain `stet test` leaves out.
cd "$(dirname "$0")/.." || exit
exec stet test --thorough --browser src/opening.tests
