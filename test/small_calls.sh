#!/bin/sh
# Only a built program shows how long a call takes.
set -e
stet build full_size/small_calls.stet -o tmp/small_calls
tmp/small_calls
