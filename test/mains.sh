#!/bin/sh
# Writes the packs for 60,000 homes on 10,000 blocks of iron main, below a trunk of unknown material
# that every letter has to name. It takes seconds, or minutes if each letter traces the mains.
set -eu
ulimit -t 40

# $1 says how the mains are joined. $2 is what's replaced: each block's lead lines, in a job of their
# own, or else the ten lengths of pipe below the trunk, in one job that affects every home.
try_city() {
  rm -rf city packs
  mkdir city
  cp "$(dirname "$0")/../example/rules.txt" city
  awk -v shape="$1" -v work="$2" 'BEGIN {
    owners = "city/owners.csv"; sections = "city/sections.csv"
    homes = "city/homes.csv"; jobs = "city/jobs.csv"
    print "owner,name,address,city\nowner,Owner,PO Box 1,Alder" > owners
    print "section,fed_by,material,owner,land_owner\ntrunk,source,unknown,utility," > sections
    print "number,street,unit,city,fed_by,owner,occupancy" > homes
    print "job,status,first_day,last_day,replace,cut" > jobs

    top = "trunk"
    if (work == "feeder") {
      for (step = 0; step < 10; step++) {
        print "feeder" step "," top ",lead,utility," > sections
        top = "feeder" step
        feeders = feeders ";" top
      }
      print "feeder,planned,2027-04-01,2027-04-01," feeders "," > jobs
    }

    for (block = 0; block < 10000; block++) {
      feeds = block == 0 ? top : block - 1
      if (shape == "grid") {  # Water can flow either way.
        feeds = block == 0 ? top : ""
        if (block % 100 > 0) feeds = feeds ";" block - 1
        if (block % 100 < 99) feeds = feeds ";" block + 1
        if (block >= 100) feeds = feeds ";" block - 100
        if (block < 9900) feeds = feeds ";" block + 100
      }
      print block "," feeds ",iron,utility," > sections

      lines = ""
      for (house = 1; house <= 6; house++) {
        print block "-" house "," block ",lead,utility," > sections
        print house ",Street " block ",,Alder," block "-" house ",owner,owner" > homes
        lines = lines ";" block "-" house
      }
      if (work == "lines") print block ",planned,2027-04-01,2027-04-01," lines "," > jobs
    }
  }'

  "$PROGRAM" write city --out packs --today 2027-01-08 > summary || { echo "$*: failed"; exit 1; }
  named=$(cat packs/*-letters.html | grep -c 'pipe trunk: unknown material')
  [ "$named" -eq 120000 ] || { echo "$*: the trunk is named in $named letters"; exit 1; }
}

for shape in chain grid; do
  for work in lines feeder; do try_city $shape $work; done
done
