#!/bin/sh
# Builds and runs some of this folder's programs, as in `sh full_size/run.sh any_order small_calls`.
#
# A script in Stet would get a development build, which runs vector code a lane at a time, and
# parallel loops on one thread. Only a built program shows the speed and memory that callers get.
set -e
for name in "$@"; do
  echo "$name:"
  stet build "full_size/$name.stet" -o "tmp/$name"
  "tmp/$name"
done
