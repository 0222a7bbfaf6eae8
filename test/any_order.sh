#!/bin/sh
# Only a built program shows how long a call takes.
set -e
stet build full_size/any_order.stet -o tmp/any_order
tmp/any_order
