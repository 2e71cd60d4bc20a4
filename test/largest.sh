#!/bin/sh
# Runs the built program, $PROGRAM, on as many people as it allows, with the most bands.
set -eu

every_age=$(seq -s , 0 130)

# There are 2,000 heaped sites of 5,000,000 people each, in half a million rows.
awk 'BEGIN {
  print "site,sex,age,count"
  for (site = 0; site < 2000; site++)
    for (age = 0; age < 125; age++) {
      count = age % 5 == 0 ? 60000 : 10000
      print "Site " site ",f," age "," count
      print "Site " site ",m," age "," count
    }
}' > many.csv
"$PROGRAM" many.csv --bands "$every_age" > many.svg
grep -qF '>10,000,000,000 people from 2,000 intake sites<' many.svg
test "$(grep -c '>300 very rough, smoothed<' many.svg)" = 4000

"$PROGRAM" many.csv --bands "$every_age" --csv --out saved.svg
cmp many.svg saved.svg
awk -F , 'NR > 1 { people += $3 + $4 } END { exit !(NR == 126 && people == 10000000000) }' saved.csv

# They have 1,000 needs with a row for each age and sex, at the largest amount.
awk 'BEGIN {
  print "need,sex,age,amount,per"
  for (need = 0; need < 1000; need++)
    for (age = 0; age <= 130; age++) {
      print "Need " need ",f," age ",100000,1"
      print "Need " need ",m," age ",100000,1"
    }
}' > needs.csv
"$PROGRAM" many.csv --needs needs.csv > needs.svg
test "$(grep -c '>1,000,000,000,000,000<' needs.svg)" = 1000

# Nearly everyone is in one row, next to a row of one person.
printf 'site,sex,age,count\nA,f,0-88,9999999998\nA,f,89,1\nA,m,0+,1\n' > lopsided.csv
"$PROGRAM" lopsided.csv --bands "$every_age" --threshold 1 > lopsided.svg
grep -qF '>Female 9,999,999,999<' lopsided.svg

# It takes five to make it slope.
printf 'site,sex,age,count\nA,f,0-88,9999999994\nA,f,89,5\nA,m,0+,1\n' > steep.csv
"$PROGRAM" steep.csv --bands "$every_age" --threshold 1 > steep.svg
grep -qF '>Female 9,999,999,999<' steep.svg
