#!/bin/sh
# Only a built program shows how long a call takes.
set -e
stet build full_size/reading_costs.stet -o tmp/reading_costs
tmp/reading_costs
