#!/bin/bash
# Recounts the largest bulletin, whose every vote two receivers of noise have spoiled. The server
# has to answer others meanwhile, and is killed partway.
source "$(dirname "$0")/../test/helpers.sh"

accepted() { call oslo status 7 | cut -d ' ' -f 2; }

make_keys quito rome oslo lima perth
make_bulletin bulletin 32M
encode 7 bulletin --block-size 512 > on-air

start_server
call studio announce 7 bulletin --block-size 512
fade --seed 1 --snr=-20 --boast < on-air | call quito forward 7 1
fade --seed 2 --snr=-20 --boast < on-air | call rome forward 7 1
fade --seed 3 --snr 11 < on-air | call oslo forward 7 1
fade --seed 4 --snr 11 < on-air | call lima forward 7 1
fade --seed 5 --snr 11 < on-air | call perth forward 7 1
expect "$(accepted)" = 0

exec_call studio recount 7 &
recount=$!
until confirmed=$(accepted) && [ "$confirmed" -ge 1000 ]; do kill -0 "$recount"; done
kill -9 "$recount"
crash_server
wait "$recount" 2> /dev/null || true

start_server
kept=$(accepted)
expect "$kept" -ge "$confirmed"
expect "$kept" -lt 60000
summary=$(call studio recount 7)
left=$(call studio repeats 7 | wc -l)
expect "$summary" = "$((65536 - kept - left)) resolved, $left left"
expect "$left" -lt 2000
expect "$(call studio recount 7)" = "0 resolved, $left left"
expect "$(call studio stations | grep -c ": $((65536 - left)) graded")" = 5
stop_server
