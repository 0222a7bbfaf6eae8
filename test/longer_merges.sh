#!/bin/sh
# Only a built program shows how long a call takes.
set -e
stet build full_size/longer_merges.stet -o tmp/longer_merges
tmp/longer_merges
