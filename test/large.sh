#!/bin/sh
# Runs the built program on far more than a season's records: 200,000 tags from 5,000 releases, in
# 1,560 weeks of catch. The releases differ in size, so the totals have very long denominators.
set -eu

awk 'BEGIN {
  print "tag_code,hatchery,species,brood_year,tagged,untagged" > "releases"
  for (code = 0; code < 5000; code++)
    printf "%06d,H%d,coho,%d,%d,%d\n", code, code % 25, 2021 + code % 4, 50000 + 7 * code, 31 * code > "releases"

  print "area,species,year,week,caught,sampled" > "catches"
  for (area = 0; area < 30; area++) {
    for (week = 1; week <= 52; week++)
      printf "%d,coho,2026,%d,20000,%d\n", area, week, 1000 + (area * 131 + week * 977) % 7000 > "catches"
  }
  print "closed,coho,2026,1,777,0" > "catches"

  print "recovery_id,area,species,year,week,tag_code" > "recoveries"
  for (id = 0; id < 200000; id++) {
    code = id % 47 == 0 ? "unreadable" : sprintf("%06d", (id * 7919) % 4999)
    printf "%d,%d,coho,2026,%d,%s\n", id, id % 30, int(id / 30) % 52 + 1, code > "recoveries"
  }
}'

"$PROGRAM" releases catches recoveries > by_area
"$PROGRAM" releases catches recoveries --totals > totals
"$PROGRAM" releases catches recoveries --season > season
"$PROGRAM" releases catches recoveries --season --totals > season_totals

# At this rate, each area's weeks are all one pool, which has tags from nearly every release.
"$PROGRAM" releases catches recoveries --season --totals --min-rate 100 > season_pooled

# So are they with the widest range.
"$PROGRAM" releases catches recoveries --season --totals --min-rate 0 --pool 1-54 > season_named
sed 's/thin *//' season_pooled | cmp - season_named

# Each readable tag is in one row's week_tags.
readable=$(tail -n +2 recoveries | grep -cv unreadable)
counted=$(awk -F, 'NR > 1 { tags += $18 } END { print tags }' by_area)
[ "$counted" = "$readable" ] || { echo "counted $counted tags of $readable"; exit 1; }

# The totals add up to the catch, apart from rounding each row to a hundredth of a fish.
awk -F, 'NR > 1 { fish += $7 } END {
  error = fish - (30 * 52 * 20000 + 777)
  if (error > NR * 0.005 || -error > NR * 0.005) { print "the totals are off by " error; exit 1 }
}' totals
grep -qx 'coho,2026,1,unknown,,,777.00,not_sampled.*' totals

# In a summary too, each readable tag counts once, and the rows add up to the catch.
cut -d, -f2- season > season_areas
for summary in season_areas season_totals season_pooled season_named; do
  awk -F, -v readable="$readable" '
    NR > 1 && $3 != "all_ages" { fish += $6; tags += $8 }
    $3 == "all_ages" { all_ages += $8 }
    END {
      error = fish - (30 * 52 * 20000 + 777)
      if (error > NR * 0.005 || -error > NR * 0.005) { print FILENAME " is off by " error; exit 1 }
      if (tags != readable || all_ages != readable) { print FILENAME " miscounts tags"; exit 1 }
    }' "$summary"
  grep -q '^coho,2026,unknown,,,777.00,,,,,not_sampled,' "$summary"
done
