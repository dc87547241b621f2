#!/bin/bash
# Fills the server's memory with hopeless receptions. It has to refuse more, keep answering, take
# good copies in their place, and let the broadcaster make room.
source "$(dirname "$0")/helpers.sh"

make_keys oslo
STET_MEMORY=100M start_server

truncate -s 32M bulletin
call studio announce 7 bulletin --block-size 512
encode 7 bulletin --block-size 512 > on-air
fade --seed 1 --snr=-10 < on-air | fill_memory 7
expect "$(call studio repeats 7 | wc -l)" = 65536

# Muting and forgetting need no room, and nor does a recount that resolves nothing.
expect "$(call studio recount 7)" = "0 resolved, 65536 left"
call studio mute oslo
expect "$(call studio stations)" = "oslo: 0 graded, nothing heard, muted"
call studio unmute oslo
call studio mute oslo
call studio forget oslo
expect "$(call studio stations)" = ""

# A good copy frees the copies that were waiting for it, so it still gets in.
blocks 0 999 < on-air | fade --seed 1 --snr 60 | call oslo forward 7 1
expect "$(call studio repeats 7 | wc -l)" = 64536

call studio remove 7
call studio announce 8 keys
encode 8 keys | fade --seed 1 --snr 60 | call oslo forward 8 1
call studio fetch 8 --out recovered
cmp keys recovered
stop_server
