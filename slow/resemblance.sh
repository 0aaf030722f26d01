#!/bin/sh
# Runs test/resemblance.sh with 20 seeds. Set PROGRAM to the built program, and run it in an empty
# folder.
exec "$(dirname "$0")/../test/resemblance.sh" $(seq 20)
