# What the scripts in this folder share. Each starts in an empty folder of its own, with the built
# program in $PROGRAM.
set -eu

germinate() {
  timeout 60 "$PROGRAM" "$@" < /dev/null
}

# Expects the command to succeed, with no warning, and to print what's on standard input.
prints() {
  germinate "$@" > out 2> err
  diff - out
  diff /dev/null err
}

# Expects the command after $2 to exit with $1, with no output and a message that matches $2.
is_refused() {
  expected_code=$1 pattern=$2
  shift 2
  code=0
  germinate "$@" > out 2> err || code=$?
  if [ "$code" != "$expected_code" ] || [ -s out ] || ! grep -q -e "$pattern" err; then
    echo "expected '$*' to exit with $expected_code and say '$pattern', but it exited with $code:"
    cat out err
    exit 1
  fi
}

# Lists every name here and each file's checksum, except for the output that these helpers keep.
snapshot() {
  find . ! -path ./out ! -path ./err | sort
  find . ! -path ./out ! -path ./err -type f -exec cksum {} + | sort
}

# Starts a run in the background, with all that it prints in run.log. There's one at a time.
start_run() {
  : > run.log
  timeout 120 "$PROGRAM" "$@" >> run.log 2>&1 &
  running=$!
  trap 'kill "$running"' EXIT
}

# Waits until that run has printed a line that matches $1.
wait_for_line() {
  timeout 60 sh -c 'until grep -q -e "$1" run.log; do sleep 0.02; done' sh "$1" && return
  echo "the run never said '$1':"
  cat run.log
  exit 1
}

# Waits until it has ended, and sets `code`.
wait_for_exit() {
  code=0
  wait "$running" 2> /dev/null || code=$?
  trap - EXIT
}

stop_run() {
  kill "$running"
  wait_for_exit
}
