#!/bin/bash
# Fills the server's memory with hopeless receptions. It has to refuse more, keep answering, take
# good copies in their place, and let the broadcaster make room. The test runner sets PROGRAM and
# PORT.
set -e
trap 'kill $(jobs -p) 2> /dev/null || true' EXIT

call() { "$PROGRAM" "${@:2}" --server "127.0.0.1:$PORT" --key "$1.key"; }

echo "broadcaster studio the-secret-key-of-studio" > studio.key
echo "station oslo the-secret-key-of-oslo" > oslo.key
cat ./*.key > keys
STET_MEMORY=100M "$PROGRAM" serve --listen "127.0.0.1:$PORT" --keys keys --data data 2> server.log &
server=$!

truncate -s 33554432 bulletin
call studio announce 7 bulletin --block-size 512
"$PROGRAM" encode 7 bulletin --block-size 512 | "$PROGRAM" fade --seed 1 --snr=-10 \
  | call oslo forward 7 1 2>&1 | grep "can't save anything"
[ "$(call studio repeats 7 | wc -l)" = 65536 ]

# Muting and forgetting need no room, and nor does a recount that resolves nothing.
[ "$(call studio recount 7)" = "0 resolved, 65536 left" ]
call studio mute oslo
[ "$(call studio stations)" = "oslo: 0 graded, nothing heard, muted" ]
call studio unmute oslo
call studio mute oslo
call studio forget oslo
[ "$(call studio stations)" = "" ]

# A good copy frees the copies that were waiting for it, so it still gets in.
"$PROGRAM" encode 7 bulletin --block-size 512 | "$PROGRAM" fade --seed 1 --snr 60 > good
head -n 1000 good | call oslo forward 7 1
[ "$(call studio repeats 7 | wc -l)" = 64536 ]

call studio remove 7
call studio announce 8 keys
"$PROGRAM" encode 8 keys | "$PROGRAM" fade --seed 1 --snr 60 | call oslo forward 8 1
call studio fetch 8 --out recovered
cmp keys recovered

kill "$server"
wait "$server"
