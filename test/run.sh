#!/bin/sh
# Tries the built program, $PROGRAM, on small inputs and on large ones. It runs in an empty folder.
set -eu
. "$(dirname "$0")/helpers.sh"

# Runs the program, saves what it prints in the files out and err, and checks its exit code.
expect_exit() {
  wanted=$1
  shift
  expect_code "$wanted" "$PROGRAM" "$@" > out
}

expect_exit 0 --help
expect_text out usage

# With one server in each zone, the zones are independent, and the chance is (7/16)^3.
expect_exit 0 plan --zones 4,4,4 --sizes 3-6 --need 1 --noisy 2
expect_text out 'exactly 343/4096.'
expect_text out 'Recommended size: 4,'

expect_exit 2 audit missing --need 1
expect_text err 'no such file or folder'

# The same holds for six unequal zones, where two subsets match once in 50*61*72*89*97*113.
expect_exit 0 plan --zones 50,61,72,89,97,113 --sizes 6-16 --need 1 --noisy 1
expect_text out "exactly 1/$((50 * 61 * 72 * 89 * 97 * 113))."
expect_text out 'Recommended size: 16,'

# Forty equal zones are quick only while equal zones share their layouts.
zones=$(awk 'BEGIN { for (i = 1; i < 40; i++) printf "2,"; print 2 }')
expect_exit 0 plan --zones "$zones" --sizes 40-50 --need 1 --noisy 1
expect_text out "exactly 1/$((1 << 40))."

expect_exit 0 plan --zones 100,120,90 --sizes 3-12 --need 2 --noisy 1000
expect_text out 'Recommended size: 3,'

# No two of these 64,000 tenants have the same three servers, until a twin is added.
awk 'BEGIN {
  for (a = 0; a < 40; a++) for (b = 0; b < 40; b++) for (c = 0; c < 40; c++)
    print "t" a "-" b "-" c, "a/" a, "b/" b, "c/" c
}' > tenants
expect_exit 0 audit tenants --need 1
echo 'twin c/9 b/8 a/7' >> tenants
expect_exit 1 audit - --need 1 < tenants
expect_text out 'twin takes down t7-8-9,'
expect_text out 'Dangerous pairs: 2'

# Draws $1 tenants, each with $2 servers of a fleet ten times that, and adds a twin of the first.
draw_tenants() {
  awk -v tenants="$1" -v size="$2" 'BEGIN {
    srand(1)
    for (t = 0; t < tenants; t++) {
      line = ""
      for (s = 0; s < size; s++) line = line " a/" (s * 10 + int(rand() * 10))
      print "t" t line
      if (t == 0) print "twin" line
    }
  }' > drawn
}

# Runs an audit that has to find $1 dangerous pairs. The limit is ten times what this should take, or more.
expect_pairs_quickly() {
  pairs=$1
  shift
  expect_code 1 timeout 20 "$PROGRAM" audit "$@" > out
  expect_line out "Dangerous pairs: $pairs"
}

# Only the twins share enough to be dangerous.
expect_quick_audit() {
  draw_tenants "$1" "$2"
  expect_pairs_quickly 2 drawn --need "$3"
  expect_text out 'twin takes down t0,'
}

# A tenant's number of servers mustn't make an audit slow, whether it needs few of them or many.
expect_quick_audit 3000 300 2
expect_quick_audit 10000 30 10
expect_quick_audit 6000 50 25
expect_quick_audit 3000 100 50
expect_quick_audit 500 1000 500

# Nor must pairs that share a great many servers.
awk 'BEGIN {
  for (s = 0; s < 1000; s++) line = line " a/" s
  for (t = 0; t < 60; t++) print "t" t line
}' > twins
expect_pairs_quickly 3,540 twins --need 900

# Nor must a fleet's order. Here the tenants have only the first server of each rack of 64.
awk 'BEGIN { for (s = 0; s < 300 * 64; s++) print "a/" int(s / 64) (s % 64 ? "-" s % 64 : "") }' > racks
draw_tenants 10000 30
expect_pairs_quickly 2 drawn --need 10 --fleet racks
expect_text out 'on 19,200 servers in 1 zone'

if [ -w /dev/full ]; then
  echo 'alone a/1' > clean
  expect_lost_output audit clean --need 1
  expect_lost_output audit tenants --need 2
  expect_lost_output plan --zones 4,4,4 --sizes 3-6 --need 1 --noisy 2
  expect_lost_output --help
  expect_lost_output plan --help
  expect_lost_output audit --help
fi
