#!/bin/sh
# Walks the longest and steepest surveys that there can be through the built server, and compares them,
# as a whole and in the most zones that a line can have. Then it starts all the surveys that one
# volunteer may for the same date, and reads the notice of them.
exec python3 "$(dirname "$0")/longest_survey.py" "$PROGRAM"
