#!/bin/sh
# A script in Stet would get a development build, whose vector code is over ten times slower.
set -e
stet build bench/costly_files.stet -o tmp/costly_copies
tmp/costly_copies copies
