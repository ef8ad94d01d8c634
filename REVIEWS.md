# Reviews

## 2027-01-07, at 40239f4

Tried, on the built program:
- 6,000 small random runs of `assign`, with and without `--drain` and `--mend`, and 284 plans, against a
  brute force written for this review. All agreed, and three cases drew evenly over 6,000 seeds each.
- Byte-order marks, CR LF, comments that look like servers, bad `--drain` lists, huge numbers, a fleet of
  a million servers on one line, a linked file, a file cut short, lost output, and piping it into itself.
- 26 drains and mends of 200 to 20,000 tenants, with various sizes and needs, and a file that grows by a
  tenant at a time. Those found the two bugs.

Both bugs use this fleet:

    for z in east west north; do seq -f "$z/%g" 33; done > fleet.txt

### Bug 1: tenants that are added one per run pile onto the same servers

Add each tenant as it signs, with no `--seed`, as README.md's example does:

    : > t.txt
    for i in $(seq 22); do
      echo "t$i" >> t.txt
      overlap assign t.txt --fleet fleet.txt --size 6 --need 2 > new.txt && mv new.txt t.txt
    done

**Right answer:** subsets that are spread as random ones are. SPEC.md's premise is a random subset for
each tenant, and README.md says that "each subset that remains is equally likely". Adding these 22 in one
run, with each of 1,000 seeds, never put more than 8 on a server, and never gave more than one pair that
shares four servers.

**What it did:** 20 of the 22 are on north/31, 19 on north/3 and 18 on west/23, while an average server
has 1.3. The last eleven all have the same four servers, so when one overloads, the other ten are left
with just the two that they need. Nothing warns of it, and the audit exits with 0.

    t12 east/1 west/16 west/23 north/3 north/22 north/31
    t13 east/1 west/15 west/23 north/3 north/21 north/31
    …
    t22 east/1 west/1 west/23 north/3 north/12 north/31

Any one seed that's given to every run seems to do it: 1 to 6 put from 9 to 20 on a server. A new seed for
each run doesn't. On three zones of 333, 78 of 100 tenants got north/22. Putting each new line at the top
of the file is bad too: on three zones of 10, all of 30 tenants got north/10, and on the fleet above, 100
tenants used only 72 servers, and 77 could be taken down by two others, against 6 if added in one run.

### Bug 2: mending three tenants in a nearly empty fleet takes over five minutes

    cat > t.txt <<END
    acme  east/1 west/1 north/1 east/3 west/3 north/3
    birch east/2 west/2 north/2 east/4 west/4 north/4
    cedar east/1 west/1 north/1 east/2 west/2 north/2
    END
    overlap assign t.txt --fleet fleet.txt --size 12 --need 4 --mend

**Right answer:** at once, cedar keeps four servers and gets eight more, as in `east/1 east/2 west/1 west/2`
and any eight of the 87 that nobody uses, one of them in north. It can't keep five, since it may share only
two with acme and two with birch. A third of the subsets that keep four are safe.

**What it did:** it had written nothing when it was stopped after 300 s. A size of 8 takes 0.7 s, 9 takes
9 s and 10 takes 97 s, so 12 would probably take hours.

It happens to the program's own output when the need is raised. Assign 200 new tenants with `--size 6
--need 2`, and mend that with `--size 12 --need 4`: that was also stopped after 300 s. With `--size 8` it
moves 29 in 2 s. README.md does warn of a tenant that moves "if few of the subsets near its old one are
safe", but nobody would expect that of three tenants on 99 servers.

### For the owner to decide

Each of these follows the documented rules, was tried, and could hurt a user.
- Draining gives every tenant that moves exactly `--size`. One with 12 servers that has the drained one is
  cut to 6 by `--size 6`, and all that's said is "moved 1".
- A new tenant named `#42` has no server on its line, so it's a comment. `assign` gives it nothing, and
  both that and the audit exit with 0. Only `#42 east/1` is refused.
- A file that's cut short can't be told from a whole one. If it ends just after a tenant's name, that tenant
  is new, and gets other servers without `--mend`. If `west/12` is cut to `west/1`, that's another server.
- `--drain` holds for one run. Adding 100 tenants afterwards without it put 4 on the drained server.
- Draining a whole zone says only "there's no room for t0". This is NOTES.md's open question.
- Without `--fleet`, `west/01` for `west/1` hides a dangerous pair, and the audit exits with 0.
- Tenants that are only dangerous together pass the audit, as {1, 2}, {2, 3} and {1, 3} do with a need of 1.
