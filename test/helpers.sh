# The scripts here share this. It has no #! line, so it isn't run as a test.

# Usage: expect_equal WHAT EXPECTED ACTUAL
expect_equal() {
  [ "$2" = "$3" ] || { echo "$1: expected $2, but got $3"; exit 1; }
}
