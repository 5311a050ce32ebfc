#!/bin/sh
# Has the built program, $PROGRAM, record late a table that takes over 5,000 bands with 20 yearly
# thresholds each, within the ten seconds that it's allowed. It takes about a tenth of that.
set -eu

awk 'BEGIN {
  print "w ["
  for (band = 0; band < 5000; band++) {
    print "r" band " {"
    for (year = 2000; year < 2020; year++)
      print "threshold = " band * 100 + year " from " year "-01-01 enacted " year "-01-01"
    print "}"
  }
  print "]"
}' > amended.tax
cp amended.tax enacted.tax

timeout 10 "$PROGRAM" amend amended.tax w '[]' --from 1990-01-01 --enacted 1990-01-01 > out 2> err
[ "$(grep -c '^taxparams: took over w\.' err)" -eq 100000 ]

echo 'enacted 1990-01-01 from 1990-01-01 w []' > in.act
timeout 10 "$PROGRAM" enact enacted.tax in.act > out 2> err
cmp amended.tax enacted.tax
