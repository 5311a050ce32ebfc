#!/bin/sh
# Runs the examples in README.md with the built program, $PROGRAM, and compares what they print.
set -eu

project=$(dirname "$0")/..
ln -s "$PROGRAM" taxparams
cp "$project/examples/ruritania.tax" r.tax

# An example is an indented command after `$ `, any text that it reads up to END, and its output.
awk '
  !sub(/^    /, "") { is_example = 0; next }
  is_input { print > "examples"; is_input = $0 != "END"; next }
  sub(/^\$ /, "") { print > "examples"; is_example = 1; is_input = /<</; next }
  is_example { print > "expected" }
' "$project/README.md"

sh examples > printed 2>&1
diff expected printed
