# What the scripts in this folder share. Each starts in an empty folder of its own, with the built
# program in $PROGRAM.
set -eu

germinate() {
  timeout 60 "$PROGRAM" "$@" < /dev/null
}

# Expects the command to succeed, with no warning, and to print what's on standard input.
prints() {
  germinate "$@" > out 2> err
  diff - out
  diff /dev/null err
}

# Expects the exit code in $1, a message that matches $2 and no output, from the command in the rest.
is_refused() {
  expected_code=$1 pattern=$2
  shift 2
  code=0
  germinate "$@" > out 2> err || code=$?
  if [ "$code" != "$expected_code" ] || [ -s out ] || ! grep -q -e "$pattern" err; then
    echo "expected '$*' to exit with $expected_code and say '$pattern', but it exited with $code:"
    cat out err
    exit 1
  fi
}

# Lists every name here and each file's checksum, except for the output that these helpers keep.
snapshot() {
  find . ! -path ./out ! -path ./err | sort
  find . ! -path ./out ! -path ./err -type f -exec cksum {} + | sort
}
