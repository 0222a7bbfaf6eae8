#!/bin/sh
# The answers have to be right, and the same, on any number of cores. Only a built program runs the
# parallel loops on threads.
set -e
stet build full_size/any_cores.stet -o tmp/any_cores
for cores in 1 2 3 7 16; do
  STET_CORES=$cores tmp/any_cores > tmp/any_cores.out
  test "$(head -n 1 tmp/any_cores.out)" = "$cores cores"
  tail -n +2 tmp/any_cores.out > tmp/any_cores.$cores
  diff tmp/any_cores.1 tmp/any_cores.$cores
done
