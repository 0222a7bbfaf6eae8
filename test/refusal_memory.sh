#!/bin/sh
# Only a built program can fill tables of this size in seconds.
set -e
stet build full_size/refusal_memory.stet -o tmp/refusal_memory
tmp/refusal_memory
