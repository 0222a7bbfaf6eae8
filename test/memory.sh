#!/bin/sh
# A refusal takes no more memory than README.md says.
exec sh full_size/run.sh refusal_memory
