#!/bin/bash
# Gives `forward` more of the largest receptions than it may hold, with no server. It has to stop
# reading at 100,000, and then either give up or, if the server comes back, lose none.
source "$(dirname "$0")/helpers.sh"

make_keys oslo
make_bulletin bulletin 32M
encode 7 bulletin --block-size 512 | fade --seed 1 --snr 60 > heard

start_server
call studio announce 7 bulletin --block-size 512
stop_server

code=0
call oslo forward 7 1 < <(cat heard heard || true) > summary 2> errors || code=$?
expect "$code $(cat summary)" = "1 nothing forwarded"
expect "$(tail -n 1 errors)" = "100000 receptions weren't confirmed"

# The receiver can write 100,000 lines before the server starts.
{
  cat heard
  blocks 0 34463 < heard
  touch is-full
  blocks 34464 65535 < heard
} | call oslo forward 7 1 > summary &
station=$!
until [ -e is-full ]; do kill -0 "$station"; sleep 0.1; done
start_server
wait "$station"

# A reply that's slow turns an outcome into a duplicate, so only their total is certain.
expect "$(total_confirmed < summary)" = 131072
call studio fetch 7 --out recovered
cmp bulletin recovered
expect "$(call studio stations | cut -d , -f 1)" = "oslo: 65536 graded"
stop_server
