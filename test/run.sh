#!/bin/sh
# Tries the built program, $PROGRAM, on a real disk. It runs in an empty folder.
set -eu

retouch() { "$PROGRAM" line "$@"; }

retouch setup --outlining 3 --retouching 3 --inspection 2 --spare 1
retouch board | grep -q '^retouching  0/3'
