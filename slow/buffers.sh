#!/bin/sh
# Runs test/buffers.sh with 20 seeds. Set PROGRAM to the built program, and run it in an empty folder.
exec "$(dirname "$0")/../test/buffers.sh" 20
