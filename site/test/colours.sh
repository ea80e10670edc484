#!/bin/sh
# Runs the tests that read screenshots, which a plain `stet test` leaves out.
cd "$(dirname "$0")/../.." && stet test --browser --scripts site/src/colours.tests
