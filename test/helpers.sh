# What the scripts share. It has no #! line, so it isn't run as a test itself.

# Stops the script unless the file `out` has this text.
expect_line() {
  grep -qF -- "$1" out || { echo "expected '$1', but got:"; head -c 2000 out; exit 1; }
}
