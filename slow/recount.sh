#!/bin/bash
# Recounts the largest bulletin, whose every vote two receivers of noise have spoiled. The server
# has to answer others meanwhile, and is killed partway. This takes over a minute, so the gate
# leaves it out. Run it in an empty folder, with PROGRAM and PORT set.
set -e -o pipefail
trap 'kill $(jobs -p) 2> /dev/null || true' EXIT

call() { "$PROGRAM" "${@:2}" --server "127.0.0.1:$PORT" --key "$1.key"; }

expect() { [ "$1" = "$2" ] || { echo "recount: got '$1', and expected '$2'"; exit 1; }; }

start_server() {
  "$PROGRAM" serve --listen "127.0.0.1:$PORT" --keys keys --data data 2>> server.log &
  server=$!
}

# Arguments: the station, and the options for fade.
hear() { "$PROGRAM" fade "${@:2}" < on-air | call "$1" forward 7 1; }

accepted() { call oslo status 7 | cut -d ' ' -f 2; }

echo "broadcaster studio the-secret-key-of-studio" > studio.key
for name in quito rome oslo lima perth; do
  echo "station $name the-secret-key-of-$name" > $name.key
done
cat ./*.key > keys
seq 5000000 > bulletin
truncate -s 33554432 bulletin
"$PROGRAM" encode 7 bulletin --block-size 512 > on-air

start_server
call studio announce 7 bulletin --block-size 512
hear quito --seed 1 --snr=-20 --boast
hear rome --seed 2 --snr=-20 --boast
hear oslo --seed 3 --snr 11
hear lima --seed 4 --snr 11
hear perth --seed 5 --snr 11
expect "$(accepted)" 0

"$PROGRAM" recount 7 --server "127.0.0.1:$PORT" --key studio.key &
recount=$!
until confirmed=$(accepted) && [ "$confirmed" -ge 1000 ]; do kill -0 "$recount"; done
kill -9 "$recount" "$server"
wait "$recount" "$server" 2> /dev/null || true

start_server
kept=$(accepted)
expect "$((confirmed <= kept && kept < 60000))" 1
summary=$(call studio recount 7)
left=$(call studio repeats 7 | wc -l)
expect "$summary" "$((65536 - kept - left)) resolved, $left left"
expect "$((left < 2000))" 1
expect "$(call studio recount 7)" "0 resolved, $left left"
expect "$(call studio stations | grep -c ": $((65536 - left)) graded")" 5

kill "$server"
wait "$server"
