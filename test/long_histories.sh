#!/bin/sh
# Gives each level of the tree in turn a long history, permanent or temporary, and runs each command
# of the built program, $PROGRAM, on it. The slowest takes about a tenth of the limit.
set -eu

versions=2000

run() {
  timeout 20 "$PROGRAM" "$@" > out || { echo "$level, $span: $* ended with $?"; exit 1; }
}

for level in s t band threshold; do
  for span in permanent temporary; do
    awk -v level="$level" -v span="$span" -v versions="$versions" '
      function write(depth,    count, version, date, dates) {
        count = names[depth] == level ? versions : 0
        for (version = 0; version <= count; version++) {
          if (version > 0) {
            amount = version
            date = sprintf("%d-%02d-01", 1800 + version / 12, version % 12 + 1)
            dates = " from " date (span == "temporary" ? " through " date : "") " enacted " date
          }
          if (depth == 4) { print "threshold = " amount + 0 dates; continue }
          print names[depth] dates (depth == 2 ? " [" : " {")
          write(depth + 1)
          print depth == 2 ? "]" : "}"
        }
      }
      BEGIN { split("s t band threshold", names); write(1) }' > in.tax

    run changes in.tax --from 1800-01-01 --to 2100-01-01 --known 2100-01-01
    if [ "$span" = temporary ]; then steps=$((versions * 2)); else steps=$versions; fi
    [ "$(wc -l < out)" -eq "$steps" ]

    run revisions in.tax --on 2100-01-01 --from 1800-01-01 --to 2100-01-01
    run amend in.tax s.t.band.threshold 0.5 --from 1800-01-01 --through 2100-01-01 --enacted 2100-01-01
    run show in.tax --on 1900-01-01 --known 2100-01-01
    grep -qF 'threshold = 0.5 ' out

    # A section that's recorded late takes over that amendment, and any history inside it.
    run amend in.tax s '{ t [] }' --from 1800-01-01 --enacted 1700-01-01 2> err
    grep -qF 'took over s.t.band.threshold from 1800-01-01 through 2100-01-01' err
  done
done
