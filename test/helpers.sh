# Helpers for the scripts here and in slow/. This file has no #!, so it isn't run as a test.

# expect_failure CODE COMMAND...
# The command has to exit with that code and print nothing. Its standard error is left in `err`.
expect_failure() {
  expected_code=$1
  shift
  code=0
  "$@" > printed 2> err || code=$?
  if [ "$code" != "$expected_code" ] || [ -s printed ]; then
    echo "expected exit code $expected_code and no output, but got $code: $*" >&2
    cat printed err >&2
    return 1
  fi
}

# within_kilobytes MOST COMMAND...
# The command has to succeed within that much memory. Without GNU time, a script of the gate says
# that it was skipped, and any other fails.
within_kilobytes() {
  most=$1
  shift
  if ! env time -f %M -o peak.txt true; then
    echo "memory wasn't checked, since that needs GNU time" > "$SKIP_FILE"
    "$@"
    return
  fi

  env time -f %M -o peak.txt "$@"
  echo "$(cat peak.txt) KB: $*" >&2
  test "$(cat peak.txt)" -le "$most"
}

# The gate starts each script in an empty folder. One that's run by hand has to make its own.
enter_empty_folder() {
  folder=$(mktemp -d)
  trap 'rm -r "$folder"' EXIT
  cd "$folder"
}
