#!/bin/sh
# Runs every report of the built program, $PROGRAM, on a large appeal. Each household has one act of
# seven records, and they all sort as Smith. The first argument can ask for more households.
set -eu

count=${1:-30000}
mkdir large
cp "$(dirname "$0")/../example/policy.json" large

awk -v count="$count" 'BEGIN {
  households = "large/households.csv"; donors = "large/donors.csv"; gifts = "large/gifts.csv"
  print "id,name,sort_as, , " > households
  print "id,name,kind,household\nfund,Fund,organization,\nacme,Acme,organization," > donors
  print "id,date,kind,donor,amount,link,shared_with,anonymous" > gifts
  for (i = 1; i <= count; i++) {
    print "h" i ",Household  " i ",Smith,," > households
    print "a" i ",A " i ",person,h" i "\nb" i ",B " i ",person,h" i > donors
    print "old" i ",2025-03-01,gift,b" i ",50,,," > gifts
    print "p" i ",2026-03-01,pledge,a" i ",1000,,b" i "," (i % 10 ? "no" : "yes") > gifts
    for (n = 1; n <= 3; n++) print "c" n "-" i ",2026-04-01,payment,a" i ",200,p" i ",," > gifts
    print "f" i ",2026-05-01,payment,fund,300,p" i ",," > gifts
    print "m" i ",2026-06-01,match,acme,100,p" i ",fund," > gifts
  }
}'

# Checks that a report, with any options, has a line, apart from its commas and padding.
expect_line() {
  "$PROGRAM" $1 large > out
  tr -d , < out | tr -s ' ' | grep -qxF -- "$2" || { echo "$1: expected '$2'"; head out; exit 1; }
}

# Checks how many names have a star in the last report.
expect_stars() {
  stars=$(awk '/ \*$/ { n++ } END { print n + 0 }' out)
  [ "$stars" = "$1" ] || { echo "expected $1 stars, but got $stars"; exit 1; }
}

received=$((count * 1000)).00
outstanding=$((count * 100)).00
committed=$((count * 1100)).00
expect_line progress "Total $received $outstanding $committed $committed"
expect_line promises "Total $((count * 1000)).00 $((count * 900)).00 $outstanding"
expect_line credit "Total $received $outstanding"
expect_line households "Renewed ($count)"
expect_line roll " Anonymous ($((count / 10)))"
grep '^  Household' out | LC_ALL=C sort -c
expect_line "roll --mark-renewed" "* Also gave before this appeal"
expect_stars $((count - count / 10))

# Each household's old gift and one payment now bounce, and some of its pledge is written off.
awk -v count="$count" 'BEGIN {
  for (i = 1; i <= count; i++) {
    print "q" i ",2026-01-05,refund,b" i ",50,old" i ",,"
    print "r" i ",2026-07-01,refund,a" i ",200,c1-" i ",,"
    print "w" i ",2026-08-01,write_off,a" i ",250,p" i ",,"
  }
}' >> large/gifts.csv

committed=$((count * 850)).00
expect_line progress "Total $((count * 800)).00 $((count * 50)).00 $committed $committed"
expect_line households "New ($count)"
expect_line "roll --mark-renewed" " Household 1"
expect_stars 0
expect_line adjustments "Total $((count * 200)).00 $((count * 250)).00"
expect_line adjustments "Matches to check ($count)"
