#!/bin/sh
# Has the built program, $PROGRAM, list the changes in a tariff of 1,000 chapters of 100 items, with
# one version each on 16,800 different days, within the ten seconds that it's allowed.
set -eu

awk 'BEGIN {
  for (n = 0; n < 100000; n++) {
    if (n % 100 == 0) print "chapter" n " {"
    day = sprintf("%d-%02d-%02d", 1975 + n % 50, int(n / 50) % 12 + 1, int(n / 600) % 28 + 1)
    print "  item" n " = 5% from " day " enacted " day
    print day " chapter" n - n % 100 ".item" n ": none -> 5%" > "unsorted"
    if (n % 100 == 99) print "}"
  }
}' > tariff.tax
LC_ALL=C sort -s -k 1,1 unsorted > expected

timeout 10 "$PROGRAM" changes tariff.tax --from 1974-01-01 --to 2025-01-01 --known 2025-01-01 > out
cmp out expected
timeout 10 "$PROGRAM" revisions tariff.tax --on 2025-01-01 --from 1974-01-01 --to 2025-01-01 > out
cmp out expected
