#!/bin/sh
# A script in Stet would get a development build, whose vector code is over ten times slower.
set -e
stet build bench/large_means.stet -o tmp/large_means
tmp/large_means
