#!/bin/sh
# Builds and runs one of this folder's programs. test/NAME.sh is a link to this script, and runs
# full_size/NAME.stet. Each has its own link so that `stet test --scripts` runs them side by side,
# and `--only NAME` picks one.
#
# A script in Stet would get a development build, which runs vector code a lane at a time, and
# parallel loops on one thread. Only a built program shows the speed and memory that callers get.
set -e
name=$(basename "$0" .sh)
stet build "full_size/$name.stet" -o "tmp/$name"
"tmp/$name"
