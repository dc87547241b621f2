# What the scripts here and in slow/ share. A script runs in an empty folder, with the built program
# in PROGRAM and a free port in PORT. This file has no #! line, or the test runner would run it.
set -eE -o pipefail
trap 'complain "a step exited with $?"' ERR
trap 'kill $(jobs -p) 2> /dev/null || true' EXIT

# ## Checking

# Begins the message with the line of the script that led to it, even from inside a function.
complain() { echo "${0##*/}:${BASH_LINENO[-2]}: $1" >&2; }

# expect ACTUAL OPERATOR EXPECTED, with one of test's operators, such as = or -lt
expect() {
  if [ "$1" "$2" "$3" ]; then return; fi
  complain "got '$1', and expected $2 '$3'"
  exit 1
}

# Adds up the outcomes in the summary of `forward` that's on its input.
total_confirmed() { tr , '\n' | awk '{ total += $1 } END { print total }'; }

# ## The server

# make_keys STATION... also makes a key for the broadcaster, studio.
make_keys() {
  local name
  echo "broadcaster studio the-secret-key-of-studio" > studio.key
  for name in "$@"; do echo "station $name the-secret-key-of-$name" > "$name.key"; done
  cat ./*.key > keys
}

start_server() {
  "$PROGRAM" serve --listen "127.0.0.1:$PORT" --keys keys --data data 2>> server.log &
  server=$!
}

# The server has to exit with 0.
stop_server() {
  kill "$server"
  wait "$server"
}

crash_server() {
  kill -9 "$server"
  wait "$server" 2> /dev/null || true
}

# ## Commands

encode() { "$PROGRAM" encode "$@"; }

fade() { "$PROGRAM" fade "$@"; }

# call CALLER ARGUMENT... fails after time_limit seconds, if that's set.
call() { (exec_call "$@"); }

# After `exec_call ... &`, $! is the command and not a shell around it, so it can be killed.
exec_call() {
  exec ${time_limit:+timeout "$time_limit"} \
    "$PROGRAM" "${@:2}" --server "127.0.0.1:$PORT" --key "$1.key"
}

# fill_memory ID has oslo forward the input, and waits until it gives up on the full server.
fill_memory() {
  local code=0
  call oslo forward "$1" 1 2> errors || code=$?
  expect "$code $(grep 'gave up' errors)" = "1 gave up: the server can't save anything just now"
}

# ## Bulletins

# make_bulletin FILE SIZE writes that many bytes of rising numbers.
make_bulletin() {
  seq 5000000 > "$1"
  truncate -s "$2" "$1"
}

# blocks FIRST LAST passes on those blocks' lines, from an input that has a line for every block.
blocks() { sed -n "$(($1 + 1)),$(($2 + 1))p"; }
