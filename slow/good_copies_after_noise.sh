#!/bin/bash
# Fills the server's memory with noise as far as it will go, and then forwards good copies, which
# have to get in. Each filling waits for `forward` to give up, so this takes minutes.
source "$(dirname "$0")/../test/helpers.sh"

start_empty_server() {
  rm -rf data
  STET_MEMORY=50M start_server
  call studio announce 7 news
}

make_keys oslo
make_bulletin news 16M
encode 7 news > on-air
fade --seed 1 --snr=-10 < on-air > noise
fade --seed 2 --snr 60 < on-air > good

# The good copies come after thousands of hopeless ones.
start_empty_server
blocks 0 0 < good | call oslo forward 7 1
fill_memory 7 < noise
blocks 20000 22999 < on-air | fade --seed 3 --snr=-10 > mixed
blocks 1000 10999 < good >> mixed
SECONDS=0 code=0
call oslo forward 7 2 < mixed > summary || code=$?
expect "$SECONDS" -lt 180
expect "$(cut -d , -f 1 summary)" = "10000 resolved"
expect "$code" = "$(($(total_confirmed < summary) < 13000 ? 1 : 0))"
stop_server

# Their station has no record.
for history in forgotten never-graded; do
  start_empty_server
  if [ $history = forgotten ]; then blocks 0 0 < good | call oslo forward 7 1; fi
  fill_memory 7 < noise
  fill_memory 7 < noise
  if [ $history = forgotten ]; then call studio forget oslo; fi
  blocks 1000 1999 < good | call oslo forward 7 2 > summary
  expect "$(cat summary)" = "1000 resolved"
  expect "$(call studio stations | cut -d , -f 1)" = "oslo: 2000 graded"
  stop_server
done
