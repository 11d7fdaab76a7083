# Shared by the scripts in this folder. It has no #! line, so it isn't run by itself.

# expect_exit CODE ARGUMENTS...
# Runs the program, and leaves what it printed in the files "summary" and "message".
expect_exit() {
  expected=$1
  shift
  code=0
  "$PROGRAM" "$@" > summary 2> message || code=$?
  if [ "$code" != "$expected" ]; then
    echo "reread $*: exited with $code, and not $expected" >&2
    cat message >&2
    exit 1
  fi
}
