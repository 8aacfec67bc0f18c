#!/bin/sh
# Times only mean something in an optimized build, which a .stet script doesn't get.
set -e
stet build bench/even_times.stet -o tmp/even_times
tmp/even_times
