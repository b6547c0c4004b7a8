#!/bin/sh
# Runs the sweep on plans with devices that go missing for days.
exec sh "$(dirname "$0")/sweep.sh" missing --plans 60
