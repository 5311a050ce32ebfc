#!/bin/sh
# Has the built program, $PROGRAM, list the changes in a tariff of 1,000 chapters of 100 items, with
# one version each on 16,800 different days, within the ten seconds that it's allowed.
set -eu

awk 'BEGIN {
  for (n = 0; n < 100000; n++) {
    if (n % 100 == 0) print "chapter" n " {"
    day = sprintf("%d-%02d-%02d", 1975 + n % 50, int(n / 50) % 12 + 1, int(n / 600) % 28 + 1)
    print "  item" n " = 5% from " day " enacted " day
    print day " chapter" n - n % 100 ".item" n ": none -> 5%" > "unsorted"
    if (n % 100 == 99) print "}"
  }
}' > tariff.tax
LC_ALL=C sort -s -k 1,1 unsorted > expected

timeout 10 "$PROGRAM" changes tariff.tax --from 1974-01-01 --to 2025-01-01 --known 2025-01-01 > out
cmp out expected
timeout 10 "$PROGRAM" revisions tariff.tax --on 2025-01-01 --from 1974-01-01 --to 2025-01-01 > out
cmp out expected

# The same goes for any shape. This takes the number of items in each section, or 0 for no sections,
# the number of versions of each item, and whether each version only lasts for a day.
list_all() {
  awk -v width="$1" -v versions="$2" -v is_temporary="$3" 'BEGIN {
    print "code cite \"Code\" from 1970-01-01 enacted 1970-01-01 {"
    for (n = 0; n < 100000; n++) {
      item = int(n / versions)
      if (width && n % (width * versions) == 0) print "part" item " {"
      step = n * 7919 % 16800
      day = sprintf("%d-%02d-%02d", 1975 + int(step / 336), int(step / 28) % 12 + 1, step % 28 + 1)
      print "item" item " = " n " from " day (is_temporary ? " through " day : "") " enacted " day
      if (width && (n + 1) % (width * versions) == 0) print "}"
    }
    print "}"
  }' > in.tax

  timeout 10 "$PROGRAM" changes in.tax --from 1974-01-01 --to 2025-01-01 --known 2025-01-01 > out ||
    { echo "changes, $*: ended with $?"; exit 1; }
  [ "$(wc -l < out)" -eq $((100000 + 100000 * $3)) ]

  timeout 10 "$PROGRAM" revisions in.tax --on 2025-01-01 --from 1974-01-01 --to 2025-01-01 > out ||
    { echo "revisions, $*: ended with $?"; exit 1; }
  [ "$(wc -l < out)" -eq $((100000 - 100000 * $3)) ]
}

for width in 0 1 1000; do
  list_all "$width" 1 0
  list_all "$width" 1 1
  list_all "$width" 50 0
done
list_all 100000 1 1

# One section's items all start together, and then expire one by one.
awk 'BEGIN {
  print "reliefs {"
  for (n = 0; n < 100000; n++) {
    day = sprintf("%d-%02d-%02d", 1700 + int(n / 336), int(n / 28) % 12 + 1, n % 28 + 1)
    print "item" n " = 1 from 1700-01-01 through " day " enacted 1700-01-01"
  }
  print "}"
}' > in.tax
timeout 10 "$PROGRAM" changes in.tax --from 1700-01-01 --to 2025-01-01 --known 2025-01-01 > out
[ "$(grep -c ': 1 -> none$' out)" -eq 100000 ]
