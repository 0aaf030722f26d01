#!/bin/sh
# Runs test/right_blocks.sh with 20 seeds. Set PROGRAM to the built program, and run it in an empty
# folder.
exec "$(dirname "$0")/../test/right_blocks.sh" $(seq 20)
