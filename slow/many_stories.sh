#!/bin/sh
# Runs test/full_world.py on 2,500 short stories, which takes a few minutes. Run it in an empty
# folder, with the built server in PROGRAM and a free port in PORT.
set -e
exec "$(dirname "$0")/../test/full_world.py" 20
