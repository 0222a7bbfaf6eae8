#!/bin/sh
# Whole reads give the same answers as single calls, on millions of fragments.
exec sh full_size/run.sh many_reads both_strands
