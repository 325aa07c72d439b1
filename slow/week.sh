#!/bin/sh
# Plans a whole week under tight limits. It takes about two minutes, so the gate doesn't run it.
# Run it in an empty folder, with the built program's path in PROGRAM.
DAYS=7 exec "$(dirname "$0")/../test/tight.sh"
