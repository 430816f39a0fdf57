# What the scripts here share. Each runs in an empty folder, with the built program in $PROGRAM.

# Takes a letter, a count and an operator, and prints a formula such as x1+x2+x3.
variables() { seq -f "$1%g" "$2" | paste -s -d "$3" -; }

# Takes what was found, and what was expected.
expect_equal() {
  [ "$1" = "$2" ] || { echo "expected '$2', but got '$1'"; exit 1; }
}

# Runs the program, and kills it after ten seconds of processor time, which a busy machine doesn't
# use up sooner. The limit is meant for the optimized build that `stet test --thorough --scripts`
# makes. Without --thorough the build is several times slower, and a case may overrun.
within_ten_seconds() { (ulimit -t 10; exec "$PROGRAM" "$@"); }
