#!/bin/bash
# Runs the built server over a real socket: what it confirms survives a kill, and SIGTERM stops it.
# The test runner sets PROGRAM and PORT.
set -e
trap 'kill "$server" 2> /dev/null || true' EXIT

# Starts the server, and connects to it as file descriptor 3.
start() {
  "$PROGRAM" --port "$PORT" --data data &
  server=$!
  for _ in $(seq 200); do
    if (exec 3<> "/dev/tcp/127.0.0.1/$PORT") 2> /dev/null; then break; fi
    sleep 0.1
  done
  exec 3<> "/dev/tcp/127.0.0.1/$PORT"
}

# Sends $1, and exits with an error unless the reply's last line begins with $2.
say() {
  printf '%s\n' "$1" >&3
  while read -r -t 20 reply <&3 && [[ $reply == "- "* ]]; do :; done
  [[ $reply == "$2"* ]] || { echo "$1 gave: $reply"; exit 1; }
}

start
say 'OPEN ANN 2026-01-01 M1 5 20000 7000 3000 1500' 'OK opened'
say 'ESTIMATE ANN 2026-02' 'OK estimated'
say 'READ ANN 2026-03-01 7450 20700' 'ASK swapped'
say 'YES' 'PROPOSE usual'
say 'CONFIRM' 'OK stored'
say 'READ ANN 2026-04-01 7600 21000' 'ASK swapped'
say 'YES' 'PROPOSE usual'

kill -9 "$server"
wait "$server" 2> /dev/null || true
start
say 'OPEN ANN 2026-01-01 M1 5 20000 7000 3000 1500' 'ERR exists'
say 'CONFIRM' 'ERR no_proposal'
say 'MONTHS ANN' 'OK actual day 700 night 450 estimated day 0 night 0'

kill "$server"
wait "$server" || { echo "the server didn't stop cleanly"; exit 1; }
