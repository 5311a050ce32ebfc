# Prints a whole tax code: 2,000 values with 50 yearly versions each, and a table of 10 bands that's
# uprated every month for 50 years. The values all change on 1 January, unless `is_varied` is 1. Then
# they change on 48 different days of the year, and have citations.
BEGIN {
  for (section = 0; section < 100; section++) {
    print "section" section " {"
    for (value = 0; value < 20; value++)
      for (year = 1975; year < 2025; year++) {
        day = is_varied ? sprintf("%02d-%02d", section % 12 + 1, value % 4 + 1) : "01-01"
        citation = is_varied ? sprintf(" cite \"Act %d\"", year - 1) : ""
        printf "  value%d = %d.00 from %d-%s enacted %d-11-05%s\n",
          value, year, year, day, year - 1, citation
      }
    print "}"
  }
  print "bands ["
  for (band = 0; band < 10; band++) {
    print "  band" band " {"
    for (month = 0; month < 600; month++) {
      date = sprintf("%d-%02d-01", 1975 + month / 12, month % 12 + 1)
      print "    threshold = " band * (1000 + month) " from " date " enacted " date
    }
    print "  }"
  }
  print "]"
}
