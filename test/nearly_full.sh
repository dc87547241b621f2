#!/bin/bash
# Two bulletins are each one block short when the server's memory is nearly full. The one that was
# announced wrongly has to restart, and the other has to complete. The test runner sets PROGRAM and
# PORT.
set -e
trap 'kill $(jobs -p) 2> /dev/null || true' EXIT

call() { "$PROGRAM" "${@:2}" --server "127.0.0.1:$PORT" --key "$1.key"; }

expect() { [ "$1" = "$2" ] || { echo "nearly_full: got '$1', and expected '$2'"; exit 1; }; }

# Arguments: the bulletin's number, its file, the size of a block and the signal-to-noise ratio.
hear() { "$PROGRAM" encode "$1" "$2" --block-size "$3" | "$PROGRAM" fade --seed 1 --snr="$4"; }

echo "broadcaster studio the-secret-key-of-studio" > studio.key
echo "station oslo the-secret-key-of-oslo" > oslo.key
cat ./*.key > keys
STET_MEMORY=100M "$PROGRAM" serve --listen "127.0.0.1:$PORT" --keys keys --data data 2> server.log &
server=$!

seq 200000 | head -c 1048576 > news  # This makes 65,536 blocks.
tr 1 2 < news > other
call studio announce 1 other --block-size 16
call studio announce 2 news --block-size 16
for id in 1 2; do
  hear $id news 16 60 > heard-$id
  expect "$(head -n -1 heard-$id | call oslo forward $id 1)" "65535 resolved"
done

# These copies are enough for bulletin 5, but come while their station is muted.
head -c 25600 news > short
call studio announce 5 short --block-size 512
call studio mute oslo
for n in 1 2 3 4; do
  "$PROGRAM" encode 5 short --block-size 512 | "$PROGRAM" fade --seed $n | call oslo forward 5 $n
done
call studio unmute oslo

# Fill the memory with hopeless receptions, and then free about 2% of it.
truncate -s 33554432 filler
for id in 3 4; do call studio announce $id filler --block-size 512; done
hear 3 filler 512 -10 | head -n 1500 | call oslo forward 3 1
hear 4 filler 512 -10 | call oslo forward 4 1 2>&1 | grep "can't save anything"
expect "$(call studio recount 5)" "50 resolved, 0 left, completed"  # It frees what it uses.
call studio remove 3

expect "$(tail -n 1 heard-1 | call oslo forward 1 1)" "1 restarted"
expect "$(call studio repeats 1 | wc -l)" 65536
expect "$(head -n 100 heard-1 | call oslo forward 1 2)" "100 resolved"
expect "$(call studio repeats 1 | wc -l)" 65436

expect "$(tail -n 1 heard-2 | call oslo forward 2 1)" "1 completed"
call studio fetch 2 --out recovered
cmp news recovered
call studio remove 1

kill "$server"
wait "$server"
