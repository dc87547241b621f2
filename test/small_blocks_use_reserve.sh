#!/bin/bash
# With the server's memory full, whatever resolves a block with waiting copies has to get in: a good
# copy, a vote or a recount, from stations with or without records. These blocks are so small that
# resolving them takes more memory than it frees, so they need the store's reserve.
source "$(dirname "$0")/helpers.sh"

time_limit=60

# spoil_byte N sets that byte of each frame to ff.
spoil_byte() { sed -E "s/ ((..){$1})../ \\1ff/"; }

# Makes each frame a reception, with a confidence of 50 in its 24 bytes.
add_confidence() { sed "s/$/ $(printf '32%.0s' {1..24})/"; }

# This is `fill_memory` without the long wait for `forward` to give up.
fill_memory_quickly() {
  : > server.log
  time_limit='' exec_call oslo forward "$1" 1 <&0 &
  until [ "$(grep -c 'memory is full' server.log || true)" -ge 20000 ]; do
    kill -0 $!
    sleep 0.2
  done
  sleep 5
  kill $!
}

make_keys lima oslo perth quito rome
STET_MEMORY=50M start_server

make_bulletin news 32000  # This makes 2,000 blocks.
for id in 1 2 3 4 5; do
  call studio announce $id news --block-size 16
  encode $id news --block-size 16 | add_confidence > perfect-$id
done
call oslo forward 1 1 < perfect-1
for id in 2 3; do spoil_byte 8 < perfect-$id | call oslo forward $id 1; done
spoil_byte 8 < perfect-4 | call lima forward 4 1
call studio mute quito
spoil_byte 8 < perfect-5 | call quito forward 5 1
spoil_byte 10 < perfect-5 | call rome forward 5 1

truncate -s 32M filler
call studio announce 9 filler --block-size 512
encode 9 filler --block-size 512 | fade --seed 1 --snr=-10 > noise
fill_memory_quickly 9 < noise

for name in oslo quito; do call studio forget $name; done
for id in 2 3; do call oslo forward $id 1 < perfect-$id; done
spoil_byte 10 < perfect-4 | call perth forward 4 1
call studio recount 5
for id in 2 3 4 5; do expect "$(call studio status $id)" = "complete: 2000 of 2000 blocks"; done
expect "$(call studio stations | cut -d ' ' -f 1,2 | paste -s -d ' ')" \
  = "lima: 2000 oslo: 4000 perth: 2000 quito: 2000 rome: 2000"
stop_server
