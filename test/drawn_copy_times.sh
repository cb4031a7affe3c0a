#!/bin/sh
# A script in Stet would get a development build, whose vector code is over ten times slower.
set -e
stet build bench/copy_times.stet -o tmp/drawn_copy_times
tmp/drawn_copy_times drawn
