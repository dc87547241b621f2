#!/bin/bash
# Recovers the largest bulletin, 65,536 blocks of 512 bytes, from four stations that forward at the
# same time over real sockets. One of them is far noisier than it admits. The server is killed
# after the first broadcast. The test runner sets PROGRAM and PORT.
set -e -o pipefail
trap 'kill $(jobs -p) 2> /dev/null || true' EXIT

fail() { echo "largest: $1"; exit 1; }

call() { "$PROGRAM" "${@:2}" --server "127.0.0.1:$PORT" --key "$1.key"; }

start_server() {
  "$PROGRAM" serve --listen "127.0.0.1:$PORT" --keys keys --data data 2>> server.log &
  server=$!
}

# Arguments: the station, the broadcast's number, and the options for fade.
hear() { "$PROGRAM" fade "${@:3}" < on-air | call "$1" forward 7 "$2"; }

broadcast() {
  "$PROGRAM" encode 7 bulletin --block-size 512 --only repeats > on-air
  local stations=()
  hear oslo "$1" --seed "${1}1" --snr 13 & stations+=($!)
  hear lima "$1" --seed "${1}2" --snr 13 & stations+=($!)
  hear perth "$1" --seed "${1}3" --snr 11 & stations+=($!)
  hear cairo "$1" --seed "${1}4" --snr 0 --boast & stations+=($!)
  for station in "${stations[@]}"; do wait "$station"; done
  call studio repeats 7 > repeats
}

echo "broadcaster studio the-secret-key-of-studio" > studio.key
for name in oslo lima perth cairo; do echo "station $name the-secret-key-of-$name" > $name.key; done
cat ./*.key > keys
seq 5000000 > bulletin
truncate -s 33554432 bulletin

start_server
call studio announce 7 bulletin --block-size 512
call studio repeats 7 > repeats
seq 0 65535 | cmp - repeats

broadcast 1
[ "$(wc -l < repeats)" -lt 1000 ] || fail "$(wc -l < repeats) blocks are left after one broadcast"

kill -9 "$server"
wait "$server" 2> /dev/null || true
start_server
call studio repeats 7 | cmp - repeats

for number in 2 3; do broadcast $number; done
call studio fetch 7 --out recovered
cmp bulletin recovered
call studio stations | grep '^cairo: .* 14\.[0-9]*% of bits wrong' || fail "cairo wasn't found out"
call studio stations | grep -v '^cairo: ' > others
call studio forget cairo
call studio stations | cmp - others
call studio remove 7

kill "$server"
wait "$server" || fail "the server didn't exit cleanly on SIGTERM"
