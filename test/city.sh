#!/bin/sh
# Runs a city's worth of work through the built program: 500 streets along one main, each with ten
# shared lines, and a job on each line. A line feeds three houses of four homes, so 60,000 in all.
set -eu

mkdir city
cp "$(dirname "$0")/../example/rules.txt" city
awk -v streets="${STREETS:-500}" 'BEGIN {
  owners = "city/owners.csv"; sections = "city/sections.csv"
  homes = "city/homes.csv"; jobs = "city/jobs.csv"
  print "owner,name,address,city" > owners
  print "section,fed_by,material,owner,land_owner" > sections
  print "number,street,unit,city,fed_by,owner,occupancy" > homes
  print "job,status,first_day,last_day,replace,cut" > jobs

  # Every letter has to trace the whole main to find this.
  print "main0,source,unknown,utility," > sections
  for (street = 1; street <= streets; street++) {
    print "main" street ",main" street - 1 ",iron,utility," > sections
    for (line = 0; line < 10; line++) {
      shared = street "-" line
      print shared ",main" street ",lead," shared "-1;" shared "-2;" shared "-3," > sections
      day = sprintf("2027-%02d-%02d", 4 + line % 6, 1 + street % 28)
      print shared ",planned," day "," day "," shared ";" shared "-1," > jobs
      for (house = 1; house <= 3; house++) {
        id = shared "-" house
        print id ",Owner " id ",PO Box " id ",Alder" > owners
        print id "," shared ",lead," id "," > sections
        for (unit = 1; unit <= 4; unit++) {
          print line * 10 + house ",Street " street "," unit ",Alder," id "," id ",tenant" > homes
        }
      }
    }
  }
}'

expect_count() {
  [ "$1" -eq "$(($2 * ${STREETS:-500}))" ] || { echo "wrong number of $3: $1"; exit 1; }
}

"$PROGRAM" plan city --today 2027-01-08 > plan
expect_count "$(grep -c 'shutoff notice' plan)" 120 'planned shutoff notices'

"$PROGRAM" write city --out packs --today 2027-01-08 > summary
expect_count "$(cat packs/*-letters.html | grep -c 'Your water will be shut off')" 120 'shutoff notices'
expect_count "$(cat packs/*-letters.html | grep -c 'We need your permission')" 30 'consent forms'
expect_count "$(cat packs/*-hangers.html | grep -c 'class="hanger"')" 120 'hangers'
expect_count "$(cat packs/*-crew.html | grep -c 'Crew sheet for job')" 10 'crew sheets'
expect_count "$(grep -c 'shutoff notice' packs/mailing-list.csv)" 120 'listed shutoff notices'
expect_count "$(grep -c 'consent form' packs/mailing-list.csv)" 30 'listed consent forms'
expect_count "$(cat packs/*.html | grep -c 'lead-free')" 0 'lead-free statements'

# Run again with all the work on one day, so that four packs hold all the mail, and send them.
sed -E 's/2027-[0-9-]+,2027-[0-9-]+/2027-04-01,2027-04-01/' city/jobs.csv > jobs.csv
mv jobs.csv city
rm -r packs
"$PROGRAM" write city --out packs --today 2027-01-08 > summary
for pack in packs/*-letters.html packs/*-hangers.html; do
  "$PROGRAM" sent city "$pack" --today "$(basename "$pack" | cut -c 1-10)"
done > recorded
expect_count "$(awk '{ gsub(",", ""); total += $2 } END { print total }' recorded)" 420 'recorded notices'

awk -F, 'NR == 1 { print "job,owner,form_date,answer" }
  NR > 1 { print substr($1, 1, length($1) - 2) "," $1 ",2027-02-12,signed" }' \
  city/owners.csv > city/answers.csv
"$PROGRAM" plan city --today 2027-04-01 > plan
expect_count "$(grep -c '^  signed: ' plan)" 30 'signatures'
expect_count "$(grep -c '^  2027' plan)" 0 'notices left to send'

# Tell the nearest house on each side of a line, and leave one of each house's four homes empty.
sed 's/^neighbor_distance.*/neighbor_distance = 8/' city/rules.txt > rules.txt
echo 'mail_vacant = no' >> rules.txt
sed -E '/,4,Alder,/s/tenant$/vacant/' city/homes.csv > homes.csv
mv rules.txt homes.csv city
"$PROGRAM" plan city --today 2027-04-01 > plan 2> warnings
expect_count "$(grep -c 'neighbor notice' plan)" 54 'neighbor notices'
expect_count "$(grep -c '^  2027.*, 4 (late)$' plan)" 0 'letters to empty homes'

# Have every row say that it said "lead-free", sort the rows, and delete the jobs.
head -n 1 city/sent.csv > sent.csv
tail -n +2 city/sent.csv | sed -E 's/(yes"?,"?)no/\1yes/' | sort -r >> sent.csv
head -n 1 city/jobs.csv > jobs.csv
mv sent.csv jobs.csv city
rm city/answers.csv
"$PROGRAM" plan city --today 2027-04-02 > plan 2> warnings
expect_count "$(grep -c 'was told lead-free' warnings)" 120 'warnings of a wrong lead-free'
