#!/bin/sh
# Small calls, each reading and merges of longer fingerprints are as quick as promised.
exec sh full_size/run.sh call_costs small_calls reading_costs longer_merges
