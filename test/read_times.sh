#!/bin/sh
# A script in Stet would get a development build, whose vector code is over ten times slower.
set -e
stet build bench/read_times.stet -o tmp/read_times
tmp/read_times
