#!/bin/sh
# Builds and runs one of the checks in this folder. Each test/NAME.sh is a link to this script, and
# runs checks/NAME.stet. So the checks are reported apart, and none takes over a minute.
#
# They aren't in test/ themselves, since a script in Stet would get a development build, whose
# vector code is over ten times slower.
set -e
name=$(basename "$0" .sh)
stet build "checks/$name.stet" -o "tmp/$name"
"tmp/$name"
