#!/bin/bash
# A file that `fetch` creates can be read only by its owner, though the umask allows more.
source "$(dirname "$0")/helpers.sh"

make_keys lima oslo quito rome
printf aaaaaaaaaaaaaaaabbbbbbbbbbbbbbbbcccccccccccccccc > letters
start_server
call studio announce 7 letters --block-size 16
encode 7 letters --block-size 16 | fade --seed 1 --snr 60 | call oslo forward 7 1

umask 022
output=$(call lima fetch 7 --out recovered 2>&1)
expect "$output" = ""
cmp letters recovered
expect "$(stat -c %a recovered)" = 600
stop_server
