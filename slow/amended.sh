#!/bin/sh
# test/amended.sh at the full size: two million updates and 500 amendments. It takes about a minute.
# Run it in an empty folder, with the built program's path in PROGRAM.
exec "$(dirname "$0")/../test/amended.sh" 50
