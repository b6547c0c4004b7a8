#!/bin/sh
# Runs the sweep on plans with different hours on different days of the week.
exec sh "$(dirname "$0")/sweep.sh" weekly --plans 16
