#!/bin/sh
# Runs test/season.py on the largest contract that's allowed. It needs the same settings.
# Its database needs autovacuum, which is off in the one that `stet test` gives a script. If Postgres
# never analyzes the tables, each placement reads all of the earlier ones.
set -e
exec "$(dirname "$0")/../test/season.py" 100000
