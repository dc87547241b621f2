#!/bin/bash
# Recovers the largest bulletin, 65,536 blocks of 512 bytes, from four stations that forward at the
# same time over real sockets. One of them is far noisier than it admits. The server is killed
# after the first broadcast.
source "$(dirname "$0")/helpers.sh"

# broadcast NUMBER sends the blocks in the file repeats, and then brings that up to date.
broadcast() {
  encode 7 bulletin --block-size 512 --only repeats > on-air
  local stations=()
  (fade --seed "${1}1" --snr 13 < on-air | call oslo forward 7 "$1") & stations+=($!)
  (fade --seed "${1}2" --snr 13 < on-air | call lima forward 7 "$1") & stations+=($!)
  (fade --seed "${1}3" --snr 11 < on-air | call perth forward 7 "$1") & stations+=($!)
  (fade --seed "${1}4" --snr 0 --boast < on-air | call cairo forward 7 "$1") & stations+=($!)
  for station in "${stations[@]}"; do wait "$station"; done
  call studio repeats 7 > repeats
}

make_keys oslo lima perth cairo
make_bulletin bulletin 32M

start_server
call studio announce 7 bulletin --block-size 512
call studio repeats 7 > repeats
seq 0 65535 | cmp - repeats

broadcast 1
expect "$(wc -l < repeats)" -lt 1000

crash_server
start_server
call studio repeats 7 | cmp - repeats

for number in 2 3; do broadcast $number; done
call studio fetch 7 --out recovered
cmp bulletin recovered

call studio stations > standings
expect "$(sed -nE 's/^cairo: .* ([0-9]+)\.[0-9]*% of bits wrong$/\1%/p' standings)" = 14%
call studio forget cairo
call studio stations | cmp - <(grep -v '^cairo: ' standings)
call studio remove 7
stop_server
