#!/bin/sh
# Runs the sweep on the seeds whose plans have devices that go missing for days.
exec sh "$(dirname "$0")/sweep.sh" 1001 1060
