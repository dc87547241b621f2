#!/bin/bash
# Small blocks take more memory once they're resolved, until they've had their share of the store's
# reserve. The rest has to be there still, for a new station's record and for the broadcaster.
source "$(dirname "$0")/../test/helpers.sh"

# all_get_in ID SNR has oslo forward a copy of every block, and fails if the server refuses any.
all_get_in() {
  encode "$1" small --block-size 16 | fade --seed 1 --snr="$2" > heard
  time_limit=30 call oslo forward "$1" 1 < heard
}

make_keys oslo lima
STET_MEMORY=50M start_server

make_bulletin small 1M
for id in {11..19}; do call studio announce "$id" small --block-size 16; done
for id in {11..19}; do all_get_in "$id" -10 || break; done
for id in {11..15}; do all_get_in "$id" 60 || break; done
expect "$id" -lt 15

encode 15 small --block-size 16 | blocks 0 0 | fade --seed 1 --snr 60 > heard
expect "$(call lima forward 15 1 < heard)" = "1 resolved"
call studio mute oslo
call studio forget lima
call studio remove 11
stop_server
