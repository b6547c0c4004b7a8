#!/bin/sh
# Runs the sweep on the seeds whose plans have a stream.
exec sh "$(dirname "$0")/sweep.sh" 3001 3012
