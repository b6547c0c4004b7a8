#!/bin/sh
# More plans with a stream than the gate has time for. Run it in an empty folder, with PROGRAM set.
exec sh "$(dirname "$0")/../test/sweep.sh" stream --skip 12 --plans 138
