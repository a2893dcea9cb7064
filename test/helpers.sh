# Helpers for the scripts in this folder. With no #! line, this isn't run as a test.

# expect_totals SECONDS TOTALS
# Runs the file named script within that much processor time, saves the report in the file named
# out, and checks its last line.
expect_totals() {
  (ulimit -t "$1"; "$PROGRAM" script > out)
  test "$(tail -n 1 out)" = "$2"
}
