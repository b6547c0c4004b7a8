#!/bin/sh
# Runs the sweep on plans with a stream.
exec sh "$(dirname "$0")/sweep.sh" stream --plans 12
