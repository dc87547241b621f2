#!/bin/bash
# Fills the server's memory as far as it will go, and then forwards good copies. Each filling waits
# for `forward` to give up, so this takes minutes, and the gate leaves it out. Run it in an empty
# folder, with PROGRAM and PORT set.
set -e
trap 'kill $(jobs -p) 2> /dev/null || true' EXIT

call() { "$PROGRAM" "${@:2}" --server "127.0.0.1:$PORT" --key "$1.key"; }

expect() { [ "$1" = "$2" ] || { echo "full_memory: got '$1', and expected '$2'"; exit 1; }; }

begin() {
  rm -rf data
  STET_MEMORY=50M "$PROGRAM" serve --listen "127.0.0.1:$PORT" --keys keys --data data 2> log &
  server=$!
  call studio announce 7 news
}

end() { kill "$server"; wait "$server"; }

fill() { call oslo forward 7 1 < noise 2>&1 | grep "gave up: the server can't save anything"; }

blocks() { sed -n "$(($1 + 1)),$(($2 + 1))p"; }

echo "broadcaster studio the-secret-key-of-studio" > studio.key
for name in oslo lima; do echo "station $name the-secret-key-of-$name" > $name.key; done
cat ./*.key > keys
seq 3000000 | head -c 16777216 > news
"$PROGRAM" encode 7 news > on-air
"$PROGRAM" fade --seed 1 --snr=-10 < on-air > noise
"$PROGRAM" fade --seed 2 --snr 60 < on-air > good

# The good copies come after thousands of hopeless ones.
begin
blocks 0 0 < good | call oslo forward 7 1
fill
blocks 20000 22999 < on-air | "$PROGRAM" fade --seed 3 --snr=-10 > mixed
blocks 1000 10999 < good >> mixed
SECONDS=0 code=0
call oslo forward 7 2 < mixed > summary || code=$?
confirmed=$(tr , '\n' < summary | awk '{ total += $1 } END { print total }')
expect "$(cut -d , -f 1 summary) $code $((SECONDS < 180))" "10000 resolved $((confirmed < 13000)) 1"
end

# Their station has no record.
for history in forgotten never-graded; do
  begin
  if [ $history = forgotten ]; then blocks 0 0 < good | call oslo forward 7 1; fi
  fill
  fill
  if [ $history = forgotten ]; then call studio forget oslo; fi
  blocks 1000 1999 < good | call oslo forward 7 2 > summary
  expect "$(cat summary)" "1000 resolved"
  expect "$(call studio stations | cut -d , -f 1)" "oslo: 2000 graded"
  end
done

# Small blocks take more memory once they're resolved, until they've had their share of the reserve.
# The rest is still there for a new station's record, and for the broadcaster.
until_refused() {
  "$PROGRAM" encode "$1" small --block-size 16 | "$PROGRAM" fade --seed 1 --snr="$2" > heard
  timeout 30 "$PROGRAM" forward "$1" 1 --server "127.0.0.1:$PORT" --key oslo.key < heard
}

begin
head -c 1048576 news > small
for id in {11..19}; do call studio announce "$id" small --block-size 16; done
for id in {11..19}; do until_refused "$id" -10 || break; done
for id in {11..15}; do until_refused "$id" 60 || break; done
expect "$((id < 15))" 1
"$PROGRAM" encode 15 small --block-size 16 | blocks 0 0 | "$PROGRAM" fade --seed 1 --snr 60 > heard
expect "$(call lima forward 15 1 < heard)" "1 resolved"
call studio mute oslo
call studio forget lima
call studio remove 11
end
