#!/bin/sh
# Runs the built program with options, and with no terminal.

# Takes the option, and then the exit status, the output and the error that it should give.
check() {
  "$PROGRAM" "$1" </dev/null >output 2>error
  status=$?
  if [ $status != "$2" ] || [ "$(cat output)" != "$3" ] || [ "$(cat error)" != "$4" ]; then
    echo "$1 gave status $status, and printed:"
    cat output error
    exit 1
  fi
}

check --help 0 "usage: crane
Dockside Crane: calm a swinging crate, and set it down on the barge before time runs out.
  -h, --help" ""
check --fast 2 "" "crane: unknown option --fast (see --help)"
