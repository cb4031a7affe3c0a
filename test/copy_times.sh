#!/bin/sh
# A script in Stet would get a development build, whose vector code is over ten times slower.
set -e
stet build bench/copy_times.stet -o tmp/copy_times
tmp/copy_times
