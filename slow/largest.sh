#!/bin/sh
# Runs test/season.py on the largest contract that's allowed. It needs the same settings.
set -e
exec "$(dirname "$0")/../test/season.py" 100000
