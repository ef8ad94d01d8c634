# Reviews

## 2027-01-07, at 40239f4

Tried, on the built program:
- 6,000 small random runs of `assign`, with and without `--drain` and `--mend`, and 284 plans, against a
  brute force written for this review. All agreed, and three cases drew evenly over 6,000 seeds each.
- Byte-order marks, CR LF, comments that look like servers, bad `--drain` lists, huge numbers, a fleet of
  a million servers on one line, a linked file, a file cut short, lost output, and piping it into itself.
- 26 drains and mends of 200 to 20,000 tenants, with various sizes and needs, and a file that grows by a
  tenant at a time. Those found the two bugs.

Both bugs use this fleet:

    for z in east west north; do seq -f "$z/%g" 33; done > fleet.txt

### Bug 1: tenants that are added one per run pile onto the same servers

Add each tenant as it signs, with no `--seed`, as README.md's example does:

    : > t.txt
    for i in $(seq 22); do
      echo "t$i" >> t.txt
      overlap assign t.txt --fleet fleet.txt --size 6 --need 2 > new.txt && mv new.txt t.txt
    done

**Right answer:** subsets that are spread as random ones are. SPEC.md's premise is a random subset for
each tenant, and README.md says that "each subset that remains is equally likely". Adding these 22 in one
run, with each of 1,000 seeds, never put more than 8 on a server, and never gave more than one pair that
shares four servers.

**What it did:** 20 of the 22 are on north/31, 19 on north/3 and 18 on west/23, while an average server
has 1.3. The last eleven all have the same four servers, so when one overloads, the other ten are left
with just the two that they need. Nothing warns of it, and the audit exits with 0.

    t12 east/1 west/16 west/23 north/3 north/22 north/31
    t13 east/1 west/15 west/23 north/3 north/21 north/31
    …
    t22 east/1 west/1 west/23 north/3 north/12 north/31

Any one seed that's given to every run seems to do it: 1 to 6 put from 9 to 20 on a server. A new seed for
each run doesn't. On three zones of 333, 78 of 100 tenants got north/22. Putting each new line at the top
of the file is bad too: on three zones of 10, all of 30 tenants got north/10, and on the fleet above, 100
tenants used only 72 servers, and 77 could be taken down by two others, against 6 if added in one run.

### Bug 2: mending three tenants in a nearly empty fleet takes over five minutes

    cat > t.txt <<END
    acme  east/1 west/1 north/1 east/3 west/3 north/3
    birch east/2 west/2 north/2 east/4 west/4 north/4
    cedar east/1 west/1 north/1 east/2 west/2 north/2
    END
    overlap assign t.txt --fleet fleet.txt --size 12 --need 4 --mend

**Right answer:** at once, cedar keeps four servers and gets eight more, as in `east/1 east/2 west/1 west/2`
and any eight of the 87 that nobody uses, one of them in north. It can't keep five, since it may share only
two with acme and two with birch. A third of the subsets that keep four are safe.

**What it did:** it had written nothing when it was stopped after 300 s. A size of 8 takes 0.7 s, 9 takes
9 s and 10 takes 97 s, so 12 would probably take hours.

It happens to the program's own output when the need is raised. Assign 200 new tenants with `--size 6
--need 2`, and mend that with `--size 12 --need 4`: that was also stopped after 300 s. With `--size 8` it
moves 29 in 2 s. README.md does warn of a tenant that moves "if few of the subsets near its old one are
safe", but nobody would expect that of three tenants on 99 servers.

### For the owner to decide

Each of these follows the documented rules, was tried, and could hurt a user.
- Draining gives every tenant that moves exactly `--size`. One with 12 servers that has the drained one is
  cut to 6 by `--size 6`, and all that's said is "moved 1".
- A new tenant named `#42` has no server on its line, so it's a comment. `assign` gives it nothing, and
  both that and the audit exit with 0. Only `#42 east/1` is refused.
- A file that's cut short can't be told from a whole one. If it ends just after a tenant's name, that tenant
  is new, and gets other servers without `--mend`. If `west/12` is cut to `west/1`, that's another server.
- `--drain` holds for one run. Adding 100 tenants afterwards without it put 4 on the drained server.
- Draining a whole zone says only "there's no room for t0". This is NOTES.md's open question.
- Without `--fleet`, `west/01` for `west/1` hides a dangerous pair, and the audit exits with 0.
- Tenants that are only dangerous together pass the audit, as {1, 2}, {2, 3} and {1, 3} do with a need of 1.

## 2027-01-07, at 4899852

The code is as it was for the review above, so bugs 1 and 2 are still open. This one looked elsewhere.
Tried, on the built program:
- 481 plans, with up to 10^12 servers in a zone and 40 noisy tenants, against a second method written for
  this review. Every fraction, total, rounded number and recommendation agreed. Plans with wide ranges of
  sizes, or up to 200 zones, were slow only where README.md says so.
- What `--tenants` prints, against audits of 1,000 random assignments. That found bug 3.
- 400 audits with tenants of mixed sizes on up to 800 servers, and mixed separators, against a brute force.
  The pairs and exit codes agreed.
- Draws on very uneven zones, for new tenants and a drained one, against the exact shares. They were even.
- Adding, auditing, draining, adding a zone, copying lines and raising the need on 16 fleets of up to 90,000
  servers, and about 1,400 drains of tenants of mixed sizes. Those passed an audit without the drained servers.
- Misused options, closed and full streams, a byte-order mark split across a pipe, and the two files swapped.

### Bug 3: `plan --tenants` understates what the worst tenant takes down, here 300 times

    overlap plan --zones 33,33,33 --sizes 6 --need 2 --noisy 1 --tenants 5000

**What it did:**

    Among 5,000 tenants, the worst single one takes down on average:
    size  neighbors down
       6        0.003283

**Right answer:** about 1.02, for that sentence. I drew 1,000 assignments of 5,000 tenants, each subset
independently as README.md says, and ran `overlap audit --need 2` on each. The worst tenant took down one
neighbor in 977 of them, two in 21, and none in just 2. An engineer who reads 0.003 would conclude that
almost surely no tenant can take another down, when almost surely one can. SPEC.md makes this the
command's purpose: "how many neighbors a single overloaded tenant could take down".

A case to check by hand is `--zones 2 --sizes 1 --need 1 --noisy 1 --tenants 3`, which prints 1. All three
tenants share a server one time in four, and otherwise two do, so the worst takes down 1.25 on average.

The printed number is the right average for one tenant that's picked beforehand and has the worst spread
over the zones, and the test in src/main.tests expects that. If that's what the owner wants, it's the
sentence that's wrong, since that tenant isn't the worst "among 5,000".

### More inputs for bugs 1 and 2

Whoever fixes those should try these too.
- **Bug 1 doesn't need one tenant per run.** On three zones of 333, add 100 tenants in each of five runs,
  with `--size 6 --need 2` and no seed. Then 87 pairs share four servers. Added in one run, no two of the
  500 share even three. It also shows in draining: with 300 tenants there, retiring 60 servers one per run
  left 16 on one server, against at most 9 with a new seed for each run.
- **A wait like bug 2's doesn't need `--mend`.** On its fleet of 99, two new tenants with `--size 50 --need 40`
  were stopped after 300 s, though the second could take 40 of the 49 free servers and any ten more. Eight
  new ones with `--size 12 --need 12` took 103 s. README.md does warn of a need that's close to the size.

### For the owner to decide

Each of these follows the documented rules, was tried, and could hurt a user.
- One misspelled zone in the fleet's file, as in `esat/34`, is a zone of one server, and `assign` puts every
  tenant that it places there. `--mend --drain east/3` then moved all of 200 tenants, though 12 had that
  server. `assign` gives only its counts. The audit passes, and only its first line shows the zone.
- In `Store #1 east/1 west/1`, all but `Store` is a comment. The audit reports that it has no servers, but
  `assign` takes it for new, and gives it others without `--mend`. Its output then passes the audit, even
  if a neighbor has the store's real servers.
- `plan` can recommend a size that `assign` has no room for. With `--zones 4,4,4 --sizes 3-6 --need 1
  --noisy 2 --tenants 300` it recommends 4, which has only 288 subsets. A size of 5 fits all 300.
- Twenty unequal zones, of 10 to 29 servers, take three minutes to plan even for a size of 20, which is
  just one server in each zone.
