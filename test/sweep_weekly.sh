#!/bin/sh
# Runs the sweep on the seeds whose plans have different hours on different days of the week.
exec sh "$(dirname "$0")/sweep.sh" 2001 2016
