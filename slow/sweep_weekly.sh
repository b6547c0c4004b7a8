#!/bin/sh
# More of the weekly plans than the gate has time for. Run it in an empty folder, with PROGRAM set.
exec sh "$(dirname "$0")/../test/sweep.sh" weekly --skip 16 --plans 134
