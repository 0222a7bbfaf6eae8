#!/bin/sh
# Ten million fragments take seconds and a few bytes each, in any order.
exec sh full_size/run.sh ten_million any_order
