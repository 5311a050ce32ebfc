#!/bin/sh
# Runs each command of the built program, $PROGRAM, on a whole tax code: 2,000 values with 50 yearly
# versions each, and a table of 10 bands that's uprated every month for 50 years.
set -eu

awk -v is_varied=1 -f "$(dirname "$0")/tax_code.awk" > large.tax

"$PROGRAM" check large.tax

"$PROGRAM" changes large.tax --from 1900-01-01 --to 2100-01-01 --known 2100-01-01 > out
[ "$(wc -l < out)" -eq $((2000 * 50 + 9 * 600 + 1)) ]

"$PROGRAM" revisions large.tax --on 2100-01-01 --from 1900-01-01 --to 2100-01-01 > out
[ "$(wc -l < out)" -eq $((2000 * 50 + 9 * 600 + 1)) ]

[ "$("$PROGRAM" get large.tax section50.value7 --on 2000-12-31 --known 2100-01-01)" = 2000.00 ]

"$PROGRAM" show large.tax --on 2000-12-31 --known 2025-05-31 > before
"$PROGRAM" amend large.tax section50.value7 0.10 --from 2000-12-15 --enacted 2025-06-01
"$PROGRAM" show large.tax --on 2000-12-31 --known 2025-05-31 > after
cmp before after
"$PROGRAM" show large.tax --on 2000-12-31 --known 2025-06-01 > after
grep -qF 'value7 = 0.10 from 2000-12-15' after

# The whole code as one section, whose first version is recorded last and takes over all the rest.
{ echo 'code {'; cat large.tax; echo '}'; } > late.tax
"$PROGRAM" changes late.tax --from 1900-01-01 --to 2100-01-01 --known 2100-01-01 | sort > before
timeout 30 "$PROGRAM" amend late.tax code '{ bands [] }' --from 1970-01-01 --enacted 1970-01-01 2> err
[ "$(grep -c '^taxparams: took over code\.' err)" -eq $((2000 * 50 + 10 * 600 + 1)) ]
"$PROGRAM" changes late.tax --from 1900-01-01 --to 2100-01-01 --known 2100-01-01 | sort > after
[ -s after ]
cmp before after

# A section with 20 tables, which is replaced as a whole every month.
awk 'BEGIN {
  for (month = 0; month < 1000; month++) {
    date = sprintf("%d-%02d-01", 1940 + month / 12, month % 12 + 1)
    print "code from " date " enacted " date " {"
    for (table = 0; table < 20; table++)
      print "  table" table " [ low { threshold = 0 } high { threshold = " month + 1 " } ]"
    print "}"
  }
}' > replaced.tax

timeout 30 "$PROGRAM" check replaced.tax

# A PATH about as long as an argument can be.
path=$(awk 'BEGIN { for (name = 0; name < 60000; name++) printf "a."; print "a" }')
: > empty.tax
code=0
timeout 10 "$PROGRAM" amend empty.tax "$path" 1 --new --from 2020-01-01 --enacted 2020-01-01 \
  2> err || code=$?
[ "$code" -eq 1 ]
grep -qF 'sections are nested too deeply' err

# The deepest one that fits has 1,000 names.
path=$(echo "$path" | cut -d . -f 1-1000)
"$PROGRAM" amend empty.tax "$path" 1 --new --from 2020-01-01 --enacted 2020-01-01 > out
