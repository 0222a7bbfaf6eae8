#!/bin/sh
# A script in Stet would get a development build, which runs vector code a lane at a time. This
# checks the code that callers ship, and is several times quicker.
set -e
stet build full_size/both_strands.stet -o tmp/both_strands
tmp/both_strands
