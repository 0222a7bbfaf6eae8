#!/bin/sh
# Only a built program shows how long a call takes.
set -e
stet build full_size/call_costs.stet -o tmp/call_costs
tmp/call_costs
