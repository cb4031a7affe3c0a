#!/bin/sh
# A script in Stet would get a development build, whose vector code is over ten times slower.
set -e
stet build bench/large_copies.stet -o tmp/large_copies
tmp/large_copies
