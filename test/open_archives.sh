#!/bin/sh
# A script in Stet would get a development build, whose vector code is over ten times slower.
set -e
stet build bench/open_archives.stet -o tmp/open_archives
tmp/open_archives
