#!/bin/sh
# Runs the full course with idioms. It takes about a tenth of the time that it's allowed.
set -e
stet build bench/idioms.stet -o tmp/idioms
tmp/idioms
