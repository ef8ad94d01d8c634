#!/bin/sh
# Tries the built program's `assign` on large inputs. It runs in an empty folder.
set -eu
. "$(dirname "$0")/helpers.sh"

# Writes a fleet of $1 zones with $2 servers each.
make_fleet() {
  awk -v zones="$1" -v servers="$2" 'BEGIN {
    for (z = 0; z < zones; z++) for (s = 0; s < servers; s++) print "z" z "/" s
  }' > fleet
}

# Writes $1 tenants, each with the servers $2.
make_tenants() {
  awk -v tenants="$1" -v servers="$2" 'BEGIN { for (t = 0; t < tenants; t++) print "t" t, servers }' > tenants
}

# Mends the tenants with the size $1 and the need $2, and expects the exit code $3 and the message $4.
# It drains the servers $5, if given. The limit is ten times what any of these should take, or more.
expect_assign() {
  expect_code "$3" timeout 30 "$PROGRAM" assign tenants --fleet fleet --size "$1" --need "$2" --mend \
    ${5:+--drain "$5"} > out
  expect_line err "$4"
}

# The same for a run that succeeds, which has to keep every tenant and pass its audit.
expect_safe() {
  expect_assign "$1" "$2" 0 "$3" "${4:-}"
  [ "$(cut -d ' ' -f 1 out)" = "$(cut -d ' ' -f 1 tenants)" ] || { echo "$3 Tenants differ"; exit 1; }
  "$PROGRAM" audit out --fleet fleet --need "$2" > report || { echo "$3 $(tail report)"; exit 1; }
}

make_fleet 3 33
make_tenants 100000 ''
expect_safe 6 2 'Kept 0, moved 0, added 100,000.'

# What has been assigned stays as it is.
cp out tenants
expect_safe 6 2 'Kept 100,000, moved 0, added 0.'
cmp out tenants

# Draining a server moves just the tenants that have it, and then it can leave the fleet.
on_it=$(grep -cw z1/7 tenants)
expect_safe 6 2 'Kept 9[0-9,]*, moved [0-9,]*, added 0.' z1/7
[ "$(diff tenants out | grep -c '^>')" = "$on_it" ] || { echo "Draining moved others"; exit 1; }
grep -vx z1/7 fleet > rest
"$PROGRAM" audit out --fleet rest --need 2 > report

# Nobody can span the zones once a whole one is drained.
expect_assign 6 2 1 "overlap: there's no room for t0" "$(grep ^z1/ fleet | paste -sd , -)"

# About a quarter of these miss a zone, and thousands are in a dangerous pair.
awk '{ names[NR - 1] = $1 } END {
  srand(1)
  for (t = 0; t < 100000; t++) {
    line = "t" t
    for (s = 0; s < 6; s++) {
      at = s + int(rand() * (NR - s))
      name = names[at]; names[at] = names[s]; names[s] = name
      line = line " " name
    }
    print line
  }
}' fleet > tenants
expect_safe 6 2 'Kept 7[0-9,]*, moved 2[0-9,]*, added 0.'

# Copies of one line use up all the subsets that are near it.
make_tenants 5000 'z0/0 z0/1 z1/0 z1/1 z2/0 z2/1'
expect_safe 6 2 'Kept 1, moved 4,999, added 0.'

# Tenants that were safe with a need of 2 have several neighbors to get away from with a need of 4.
make_tenants 200 ''
expect_safe 6 2 'Kept 0, moved 0, added 200.'
cp out tenants
expect_safe 12 4 'Kept 1[0-9][0-9], moved [1-9][0-9], added 0.'

# There's room for each of the 33^3 subsets of three, to the very last.
make_tenants 36000 ''
expect_assign 3 1 1 "overlap: there's no room for t35937"

# Only one subset of 40 in a hundred billion spans these zones.
make_fleet 40 2
make_tenants 1000 ''
expect_safe 40 2 'Kept 0, moved 0, added 1,000.'
expect_safe 40 10 'Kept 0, moved 0, added 1,000.'

if [ -w /dev/full ]; then
  expect_lost_output assign tenants --fleet fleet --size 40 --need 2
  if grep -q Kept err; then echo "Lost output was counted: $(cat err)"; exit 1; fi
fi
