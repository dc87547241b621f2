#!/bin/bash
# With the server's memory full, whatever resolves a block with waiting copies has to get in: a good
# copy, a vote or a recount, from stations with or without records. These blocks are so small that
# resolving them takes more memory than it frees. The test runner sets PROGRAM and PORT.
set -e
trap 'kill $(jobs -p) 2> /dev/null || true' EXIT

call() { timeout 60 "$PROGRAM" "${@:2}" --server "127.0.0.1:$PORT" --key "$1.key"; }

expect() { [ "$1" = "$2" ] || { echo "making_room: got '$1', and expected '$2'"; exit 1; }; }

# Arguments: the station, the bulletin, and which byte of each frame to spoil, if any.
hear() {
  "$PROGRAM" encode "$2" news --block-size 16 \
    | sed -E "${3:+s/ ((..){$3\})../ \\1ff/;} s/$/ $(printf '32%.0s' {1..24})/" \
    | call "$1" forward "$2" 1
}

# Arguments: a bulletin and a file of its receptions. This doesn't wait for `forward` to give up.
forward_until_full() {
  : > server.log
  "$PROGRAM" forward "$1" 1 --server "127.0.0.1:$PORT" --key oslo.key < "$2" &
  until [ "$(grep -c 'memory is full' server.log)" -ge 20000 ]; do kill -0 $!; sleep 0.2; done
  sleep 5
  kill $!
}

echo "broadcaster studio the-secret-key-of-studio" > studio.key
for name in lima oslo perth quito rome; do
  echo "station $name the-secret-key-of-$name" > $name.key
done
cat ./*.key > keys
STET_MEMORY=50M "$PROGRAM" serve --listen "127.0.0.1:$PORT" --keys keys --data data 2>> server.log &
server=$!

seq 20000 | head -c 32000 > news  # This makes 2,000 blocks.
for id in 1 2 3 4 5; do call studio announce $id news --block-size 16; done
hear oslo 1
for id in 2 3; do hear oslo $id 8; done
hear lima 4 8
call studio mute quito
hear quito 5 8
hear rome 5 10

truncate -s 33554432 filler
call studio announce 9 filler --block-size 512
"$PROGRAM" encode 9 filler --block-size 512 | "$PROGRAM" fade --seed 1 --snr=-10 > noise
forward_until_full 9 noise

for name in oslo quito; do call studio forget $name; done
hear oslo 2
hear oslo 3
hear perth 4 10
call studio recount 5
for id in 2 3 4 5; do expect "$(call studio status $id)" "complete: 2000 of 2000 blocks"; done
expect "$(call studio stations | cut -d ' ' -f 1,2 | paste -s -d ' ')" \
  "lima: 2000 oslo: 4000 perth: 2000 quito: 2000 rome: 2000"

kill "$server"
wait "$server"
