# The shell scripts read this file. The Python ones have workplace.py.

# Runs the command that follows the first argument, and fails unless that's its exit code.
expect_exit() {
  expected=$1
  shift
  status=0
  "$@" || status=$?
  if [ $status -ne "$expected" ]; then
    echo "$* exits with $status, and not $expected." >&2
    return 1
  fi
}

# Prints a checksum of standard input.
checksum() { cksum | cut -d ' ' -f 1; }
