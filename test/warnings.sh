#!/bin/sh
# Runs the built program on 200,000 tags where all is amiss: each of 5,000 brood years is mistyped,
# week 26 is missing in each of 30 areas, and each id has a second fish.
set -eu

awk 'BEGIN {
  print "tag_code,hatchery,species,brood_year,tagged,untagged" > "releases"
  for (code = 0; code < 5000; code++)
    printf "%06d,H%d,coho,2003,50000,%d\n", code, code % 25, 31 * code > "releases"

  print "area,species,year,week,caught,sampled" > "catches"
  for (area = 0; area < 30; area++) {
    for (week = 1; week <= 51; week += 2)
      printf "%d,coho,2026,%d,20000,5000\n", area, week > "catches"
  }

  print "recovery_id,area,species,year,week,tag_code,length" > "once"
  for (id = 0; id < 200000; id++)
    printf "%d,%d,coho,2026,%d,%06d,61\n", id, id % 30, int(id / 30) % 26 * 2 + 1, id % 5000 > "once"
}'
{ cat once; sed '1d; s/61$/70/' once; } > twice

"$PROGRAM" releases catches once --pool 25-27 > expected 2> /dev/null
"$PROGRAM" releases catches twice --pool 25-27 > report 2> warnings
cmp expected report

expect_warnings() {
  found=$(grep -c -- "$2" warnings || true)
  [ "$found" -eq "$1" ] || { echo "$found warnings say '$2', and not $1"; exit 1; }
}

expect_warnings 5000 'gives an unlikely age, 23'
expect_warnings 30 'week 26 is missing'
expect_warnings 200000 'may be another fish'
expect_warnings 205030 ''
