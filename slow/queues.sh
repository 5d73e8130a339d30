#!/bin/sh
# The long queues of test/queues.sh in a three-hour exam. Run it in an empty folder, with the built
# program's path in $PROGRAM.
exec "$(dirname "$0")/../test/queues.sh" 180
