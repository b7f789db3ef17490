#!/bin/sh
# Runs the full course of bench/course.stet. The hash is of what the plain version printed for it.
set -e
stet build bench/course.stet -o tmp/course
[ "$(tmp/course --print | cksum)" = "3664997848 79781845" ]
