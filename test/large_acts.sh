#!/bin/sh
# Has the built program, $PROGRAM, record Acts of 1,000 provisions in a file of 100,000 versions, each
# within the six seconds that it's allowed. The slowest takes about a tenth of that.
set -eu

awk -v is_varied=0 -f "$(dirname "$0")/tax_code.awk" > large.tax

# Takes the year of enactment, and an awk expression for provision number n, which may use `day`.
record() {
  awk -v year="$1" 'BEGIN {
    print "enacted " year "-01-01 from " year "-01-01"
    for (n = 0; n < 1000; n++) {
      day = sprintf("%d-%02d-%02d", year + int(n / 336), int(n / 28) % 12 + 1, n % 28 + 1)
      print '"$2"'
    }
  }' > in.act

  cp large.tax in.tax
  timeout 6 "$PROGRAM" enact in.tax in.act > out 2> err || { echo "$2: ended with $?"; exit 1; }
  [ "$(grep -c '^amended ' out)" -eq 1000 ]

  cp in.tax once.tax
  timeout 6 "$PROGRAM" enact in.tax in.act > out 2> /dev/null
  [ "$(grep -c '^already recorded ' out)" -eq 1000 ]
  cmp in.tax once.tax
}

record 2026 '"section" n % 100 ".value" int(n / 100) " = 0.5"'
"$PROGRAM" changes in.tax --from 2025-01-01 --to 2026-01-01 --known 2026-01-01 > out
[ "$(grep -c ' -> 0.5$' out)" -eq 1000 ]

record 2026 '"section" n % 100 " { a = 1 } from " day'
record 2026 '"new bands.n" n " { threshold = " n * 7919 % 1000 * 20 ".5 } from " day'
record 1970 '"new bands.n" n " { threshold = " n " } from " day " through " day'

record 1970 '"section" n % 100 " { a = 1 } from " day'
[ "$(grep -c '^taxparams: took over ' err)" -eq 100000 ]

# All of one section is scheduled for the very days of an Act's steps, so no step names any of it.
awk 'BEGIN {
  print "s {"
  for (n = 0; n < 10000; n++)
    printf "  value%d = 1 from 2026-%02d-%02d enacted 2020-01-01\n", n / 50, n % 50 / 25 + 2, n % 25 + 1
  print "}"
}' > large.tax
record 2026 '"s {} from " day'
[ "$(grep -c '^taxparams: warning: ' err)" -eq 10000 ]
