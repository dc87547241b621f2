#!/bin/bash
# Two bulletins are each one block short when the server's memory is nearly full. The one that was
# announced wrongly has to restart, and the other has to complete.
source "$(dirname "$0")/helpers.sh"

make_keys oslo
STET_MEMORY=100M start_server

make_bulletin news 1M  # This makes 65,536 blocks.
tr 1 2 < news > other
call studio announce 1 other --block-size 16
call studio announce 2 news --block-size 16
for id in 1 2; do
  encode $id news --block-size 16 | fade --seed 1 --snr 60 > heard-$id
  expect "$(blocks 0 65534 < heard-$id | call oslo forward $id 1)" = "65535 resolved"
done

# These copies are enough for bulletin 5, but come while their station is muted.
make_bulletin short 25600
call studio announce 5 short --block-size 512
call studio mute oslo
for n in 1 2 3 4; do encode 5 short --block-size 512 | fade --seed $n | call oslo forward 5 $n; done
call studio unmute oslo

# Fill the memory with hopeless receptions, and then free about 2% of it.
truncate -s 32M filler
for id in 3 4; do call studio announce $id filler --block-size 512; done
encode 3 filler --block-size 512 | blocks 0 1499 | fade --seed 1 --snr=-10 | call oslo forward 3 1
encode 4 filler --block-size 512 | fade --seed 1 --snr=-10 | fill_memory 4
expect "$(call studio recount 5)" = "50 resolved, 0 left, completed"  # It frees what it uses.
call studio remove 3

expect "$(tail -n 1 heard-1 | call oslo forward 1 1)" = "1 restarted"
expect "$(call studio repeats 1 | wc -l)" = 65536
expect "$(blocks 0 99 < heard-1 | call oslo forward 1 2)" = "100 resolved"
expect "$(call studio repeats 1 | wc -l)" = 65436

expect "$(tail -n 1 heard-2 | call oslo forward 2 1)" = "1 completed"
call studio fetch 2 --out recovered
cmp news recovered
call studio remove 1
stop_server
