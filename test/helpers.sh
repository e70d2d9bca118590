# What the scripts in this folder share. It has no #! line, so it isn't run as a test.

# The arguments are how many lines should match, the pattern and the file.
expect_lines() {
  count=$(grep -c -- "$2" "$3") || true
  [ "$count" = "$1" ] || { echo "expected $1 lines with '$2' in $3, but found $count"; exit 1; }
}
