#!/bin/bash
# Gives `forward` more of the largest receptions than it may hold, with no server. It has to stop
# reading at 100,000, and then either give up or, if the server comes back, lose none. The test
# runner sets PROGRAM and PORT.
set -e -o pipefail
trap 'kill $(jobs -p) 2> /dev/null || true' EXIT

call() { "$PROGRAM" "${@:2}" --server "127.0.0.1:$PORT" --key "$1.key"; }

expect() { [ "$1" = "$2" ] || { echo "backlog: got '$1', and expected '$2'"; exit 1; }; }

start_server() {
  "$PROGRAM" serve --listen "127.0.0.1:$PORT" --keys keys --data data 2>> server.log &
  server=$!
}

echo "broadcaster studio the-secret-key-of-studio" > studio.key
echo "station oslo the-secret-key-of-oslo" > oslo.key
cat ./*.key > keys
seq 5000000 > bulletin
truncate -s 33554432 bulletin
"$PROGRAM" encode 7 bulletin --block-size 512 | "$PROGRAM" fade --seed 1 --snr 60 > heard

start_server
call studio announce 7 bulletin --block-size 512
kill "$server"
wait "$server"

code=0
call oslo forward 7 1 < <(cat heard heard) > summary 2> errors || code=$?
expect "$code $(cat summary)" "1 nothing forwarded"
expect "$(tail -n 1 errors)" "100000 receptions weren't confirmed"

# The receiver can write 100,000 lines before the server starts.
{
  cat heard
  head -n 34464 heard
  touch is-full
  tail -n +34465 heard
} | call oslo forward 7 1 > summary &
station=$!
until [ -e is-full ]; do kill -0 "$station"; sleep 0.1; done
start_server
wait "$station"

# A reply that's slow turns an outcome into a duplicate, so this adds them up.
expect "$(tr , '\n' < summary | awk '{ total += $1 } END { print total }')" 131072
call studio fetch 7 --out recovered
cmp bulletin recovered
expect "$(call studio stations | cut -d , -f 1)" "oslo: 65536 graded"

kill "$server"
wait "$server"
