#!/bin/sh
# Has the built program, $PROGRAM, look ahead past 100,000 versions that each start on their own day.
# `changes` takes many seconds on each of these files, and `get` well under one.
set -eu

# Takes awk expressions for the text before the versions, for version n on `day`, and for the text
# after them, and then the PATH. Its first value has to be on 2100-01-01.
look_ahead() {
  awk 'BEGIN {
    for (depth = 0; depth < 990; depth++) { opening = opening "s { "; closing = closing "}" }
    print '"$1"'
    for (n = 0; n < 100000; n++) {
      day = sprintf("%d-%02d-%02d", 1700 + int(n / 336), int(n / 28) % 12 + 1, n % 28 + 1)
      print '"$2"'
    }
    print '"$3"'
  }' > in.tax

  code=0
  timeout 5 "$PROGRAM" get in.tax "$4" --on 1600-01-01 --known 2100-01-01 > out 2> err || code=$?
  [ "$code" -eq 1 ] || { echo "$2: ended with $code"; exit 1; }
  [ ! -s out ]
  grep -q 'has no value on 1600-01-01; it next has one on 2100-01-01$' err
}

value='"r = " n " from " day " enacted " day'
hidden='"r = repealed from 1600-01-01 through 2099-12-31 enacted 1600-01-01"'
last='"r = 1 from 2100-01-01 enacted 1600-01-01"'

look_ahead "$hidden" "$value" '""' r
look_ahead '""' '"r = repealed from " day " through " day " enacted " day' "$last" r
look_ahead '""' '"s from " day " enacted " day " {}"' '"s from 2100-01-01 enacted 1600-01-01 { r = 1 }"' s.r
look_ahead "opening $hidden" "$value" closing "$(awk 'BEGIN { while (n++ < 990) printf "s." }')r"
