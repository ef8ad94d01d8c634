# Tenant Overlap Planner

If each tenant gets a small random subset of your servers, one tenant's overload rarely covers all of
another's. `overlap` works out exactly how rarely and recommends a subset size (`plan`), hands out
safe subsets (`assign`), and checks an assignment for dangerous pairs (`audit`). A subset has to have
at least one server in every zone.

Build it with `stet release -o out/overlap`.

## Choosing a size

    out/overlap plan --zones 4,4,4 --sizes 3-6 --need 1 --noisy 2

| Option | Meaning |
|-|-|
| `--zones` | the servers in each zone |
| `--sizes` | the candidate subset sizes, such as `3-6,9` |
| `--need` | how many working servers a tenant needs |
| `--noisy` | how many tenants may overload at once, each swamping all of its servers |
| `--tenants` | optional: how many tenants there are, to see how many of them a given one takes down on average |

Each size gets a bystander's exact outage chance, with all the noisy tenants overloading. Below that
is how the possible subsets overlap one tenant's. That depends on how its servers are spread, so the
spread that takes down the most is shown, here one server each in two zones and two in the other:

    Size 4
    A bystander's outage chance is exactly 5947/82944.
    The worst single tenant (2 + 1 + 1) takes down 1 of 288 subsets:
    overlap  subsets  neighbor
          0       45  up
          1      126  up
          2       94  up
          3       22  up
          4        1  down
      total      288

The report ends with a comparison:

    size  subsets  outage chance  odds
       3       64         8.374%  1 in 11.94
       4      288          7.17%  1 in 13.95
       5      624         8.545%  1 in 11.7
       6      840          12.4%  1 in 8.063

    Recommended size: 4, with a bystander's outage chance of 7.17%.

With `--tenants`, one more table gives the average number of neighbors that go down when a given tenant
overloads: one that's picked before the others draw, and has the worst spread. **That's not the most that
any tenant takes down**, which can be far higher, since every tenant has its own chance to be unlucky.
With `--zones 33,33,33 --sizes 6 --need 2 --noisy 1 --tenants 5000` the average is 0.003283, and yet
nearly every such random assignment has some tenant that takes down one or two. `audit` ranks the tenants
of a real assignment by how many they take down.

The chances hold if each tenant's subset is drawn independently, with every subset that spans the
zones equally likely. Drawing any subset, and drawing again while it misses a zone, does that.
Taking one server from each zone and then filling up at random doesn't.

## Assigning servers

Give each tenant a line, with its name and then its servers as `ZONE/NAME`. A word that begins
with `#` starts a comment. To comment a tenant out, put a space after the `#`: a line like
`#42 east/1` could be a tenant, and is refused.

A name is one word. `assign` and `audit` also refuse a line whose second word is `#` with anything joined
to it, and whose third is `ZONE/NAME`. In `Store #1 east/1 west/1` those could be the store's servers, so
write `Store#1` if they are, or `Store # 1` if that's a comment. A comment that follows a server may have
any words.

A name can't have a character that doesn't show, such as a zero-width space. The error names the word and
the first such character, as `U+200B`, and so does one for the fleet or `--drain`.

List the real servers in another file, any number to a line, and give that as `--fleet`. Either file
may be `-` for standard input, but not both.

    cat > fleet.txt <<END
    east/1 east/2 east/3 east/4 east/5
    west/1 west/2 west/3
    END

A tenant with no servers is new, and `assign` gives it `--size` of them:

    cat > tenants.txt <<END
    acme   east/1 west/1 west/2  # since May
    birch
    cedar  # signed today
    END

    out/overlap assign tenants.txt --fleet fleet.txt --size 4 --need 2 > assigned.txt

It changes no file, so send its output to a new one: with `> tenants.txt`, the shell would empty that
file first. Only the lines of the tenants that it places change:

    acme   east/1 west/1 west/2  # since May
    birch east/1 east/3 east/5 west/3
    cedar east/3 east/4 west/2 west/3 # signed today

Then it writes `Kept 1, moved 0, added 2.` to standard error.

A tenant that has servers stays, whatever its size, if none of them is being drained (see below), and
it spans the fleet's zones, has the servers that it needs, and is in no dangerous pair with an earlier
one that stays. A pair is dangerous if either one's overload leaves the other fewer than `--need`
servers. Any other tenant has to move. That's costly, so `assign` names the first and stops, unless
you give `--mend`.

Those that move are placed first, and then the new ones. Each gets a subset that spans the zones and
is in no dangerous pair with those that stay or were placed before it. One that moves keeps as many of
its servers as such a subset allows, and each subset that remains is equally likely. The same input
and `--seed N` always give the same output, and the seed is 0 if it's left out. The tenants and the
fleet are mixed into the seed, so you don't need a new one for each run: tenants that are added or moved
in separate runs are spread just as well without.

If no subset is safe for a tenant, `assign` says that there's no room for it. Earlier draws aren't
reconsidered, so **another seed may find room**.

**A plan's chances assume independent draws, and these aren't**, since each avoids the tenants before
it. After `assign`, no single overload takes a neighbor down, but several at once still can, and the
plan's chance of that isn't exact for this assignment.

## Retiring a server

1. Drain it while it's still in the fleet's file. For several, join them by commas, as in
   `--drain east/4,west/2`.

       out/overlap assign assigned.txt --fleet fleet.txt --size 4 --need 2 --mend --drain east/4 > drained.txt

   Each tenant that has a drained server moves, and keeps as many of its others as it safely can. If
   the assignment passed its audit, nobody else moves. Here only one line changes:

       cedar east/2 east/3 west/2 west/3 # signed today

2. Move the data of the tenants whose lines changed, and use drained.txt from then on.
3. Take the server out of the fleet's file.

**`--drain` holds for one run only.** Until the server is out of the fleet's file, give the option to
every `assign`, or a tenant may be put there again.

No tenant that's placed gets a drained server, whether it moves or is new. Keeping the most servers,
equal chances and "no room" all go by the subsets that have none, and `--size` can't be above the
number of servers that are left.

Draining can't retire a whole zone. A tenant still needs a server in every zone of the fleet's file, so
there's no room for anybody once all of a zone's servers are drained.

## Auditing an assignment

What `assign` writes passes an audit with the same fleet and need. Audit it again after any edit by
hand. This assignment doesn't pass:

    out/overlap audit - --need 2 --fleet fleet.txt <<END
    acme   east/1 west/1 west/2
    birch  east/1 east/2 west/1 west/3
    cedar  east/3 east/4
    END

It prints:

    Assignment: 3 tenants on 8 servers in 2 zones (east: 5, west: 3).
    A tenant needs 2 working servers.

    dangerous pair: birch takes down acme, leaving it 1 of 3 servers
    zone rule: cedar has no server in west

    neighbors down  if this tenant overloads
                 1  birch

    Dangerous pairs: 1
    Tenants that miss a zone: 1
    Tenants with too few servers: 0

An assignment with a server that the fleet doesn't list is refused, and names are compared exactly. A
tenant has to have a server in every zone of the fleet, even a zone that nobody else uses.

`--fleet` is optional, but without it the audit knows only the servers that the assignment names, and
**can exit with 0 for an assignment that's dangerous**. A misspelled server then counts as another one,
which can hide a dangerous pair, and a zone that every tenant misses goes unnoticed.

The audit looks at one overload at a time, and not at tenants that are only dangerous together.

## Exit codes

The exit code is 0 if all is well, 2 for bad input and 3 if output was lost. It's 1 if an audit found
something, or if `assign` found no room for a tenant, or one that has to move without `--mend`. With 1
or 2, `assign` writes nothing to standard output.

## How long it takes

Nothing is approximated, so a plan's time grows steeply with the number of *unequal* zones. With one
noisy tenant, six of them take 1.5 s for sizes 6 to 16, eight take 10 s for size 16, and each one
more costs several times as much. Equal zones are much cheaper. The exact fraction also gets longer
with each noisy tenant: those six zones take about 2.5 s with a hundred, and 27 s with a thousand.
Large sizes are slow too, and each candidate adds its own time. A plan has no limit on its work, so a
`--noisy` in the billions, or a size in the millions, runs until it's stopped or memory runs out.

An audit's time grows with the square of the number of tenants that share servers, and with the need.
100,000 tenants on 99 servers take about a second if each has 6 and needs 1, and 7 s if each has 12
and needs 4.

While most subsets are safe, assigning takes about as long as auditing the result. With a size of 6
and a need of 2 on 99 servers, adding or mending 100,000 tenants takes about a second, and adding
500,000 takes 25 s. Adding 1,000 of size 40 to forty zones of two takes well under a second.
Draining a server takes about as long as adding all the tenants did.

Mending is quick while the fleet has plenty of room, even if several neighbors limit what a tenant can
keep. On those 99 servers, mending 200 such tenants to a size of 12 and a need of 4 takes a few
hundredths of a second.

**Assigning is slow when only a tiny share of a great many subsets is safe**, as in a fleet that's
nearly full, or with a need that's close to the size. It draws until a subset is safe, and can only
say that there's no room once it has ruled them all out. Filling 30 servers with tenants that have 6
and need 2 takes 10 s, and filling 99 with those that have 6 and need 5 takes 20 s. With a need of 4
there, or of 13 for those forty zones, it takes over a minute, and perhaps far longer. The same goes
for mending: that mend takes 3 s for 500 tenants and minutes or more for 1,000, and about 25 s for the
200 with a need of 5. Draining many servers can leave a fleet nearly full: with 32 of one zone's 33
drained, those 100,000 tenants take a minute or two.

Even with room, a tenant that had more than about 20 servers, most of them shared with several neighbors,
can take seconds or far longer to mend. As with a plan, there's no limit on the work.

## What's proved, and what's tested

Proved of a plan, for every input on which the calculation finishes. src/draws.stet says what the
numbers mean, by listing every subset that has a server in every zone.
- The number of subsets, and each count by overlap, is what that list gives, and the counts add up
  to the number of subsets.
- The outage chance is exact, for any fleet and any number of noisy tenants. Of all the ways that a
  bystander and the noisy tenants can draw, it's the share that leave the bystander too few servers.
  A server that's swamped twice is lost once. The chance is never zero.
- The tenant that's shown as the worst has the candidate's size and a server in every zone, and no
  tenant takes down more subsets.
- Every candidate that spans the zones, meets the need and fits the fleet is weighed once, and no
  other. None has a lower outage chance than the one that's recommended, and a tie goes to the
  smaller size.
- The odds are written as "never" or "always" just when that's so, and only a certain outage is
  written as 100%.

Proved of an audit, from where a line has been split into names:
- No name that's accepted has a character that isn't printable or doesn't show. Which characters
  those are is only tested.
- A line's first name is its tenant, which has just the servers that the other names give. Servers
  are the same just if their names are, and a server's zone is what comes before the slash.
- Adding that tenant is refused just if its name has a slash or is taken, or a server isn't
  `ZONE/NAME`, is there twice, or is missing from a fleet that's given.
- A line of a fleet's file that's accepted adds just the servers that it names, in order. No server is
  in a fleet twice, and each is `ZONE/NAME`. That a good line is accepted is only tested.
- An assignment or a fleet that's accepted has a server, and no name that's written in two ways. Which
  spellings count as one name is only tested.
- Each tenant's findings are passed on for writing once, and they're exact: the zones that it misses,
  whether it has too few servers, every tenant that takes it down, and how many servers each leaves
  it. So are the numbers of tenants that miss a zone or have too few servers, and how many neighbors
  each tenant takes down.
- An audit that reads its file and writes its report gives the exit code 0 just if every tenant has a
  server in every zone, and enough servers that work even while any one other tenant overloads.
  Otherwise it gives 1. One that can't read its file or write its report gives neither.
- With a fleet, it gives 0 only if every tenant's servers are in the fleet, and every tenant has a
  server in every zone of the fleet.
- The dangerous pairs depend only on the need and the names of each tenant's servers, so a fleet that
  lists those servers doesn't change them.

Proved of the servers that `assign` chooses, whenever it finishes. Reading the files and options, and
writing the lines, are only tested.
- Every tenant is there, in its place. Each has servers of the fleet, one or more in every zone and as
  many as it needs, and no pair is dangerous.
- No tenant has a server that `--drain` names.
- A tenant stays just if the rule under "Assigning servers" says so, and then keeps exactly its servers.
  One that moves or is new gets exactly `--size`, however many it had. Without `--mend`, nobody moves.
- A tenant that moves keeps as many of its servers as any safe subset would. A safe subset has the size,
  spans the zones, has no drained server, and is in no dangerous pair with the tenants that stay or were
  placed earlier.
- `assign` says that there's no room for a tenant only if no subset is safe for it.

These rely on a check that's made on every random draw: that it has the right size, no server twice and
the right number of old servers. If that check failed, the command would stop with a panic.

Only tested:
- That `assign` gives each safe subset the same chance, over many seeds and over many runs that share one.
- That `assign` places those that move before the new ones, names the first that has to move and its
  first drained server, and repeats its output for a seed. Its whole output, with the counts, is compared
  with a plain model that tries every subset, and is then audited.
- Reading the options and passing them on, splitting `--drain` into names, and refusing a bad list or a
  size that can't work.
- Splitting the files into lines and names, reading every line, and refusing a stray line break, a
  control character in a comment, or a comment that looks like a tenant or the rest of its line. So is
  which word and character a refusal names.
- Turning the results into text, including the audit's first two lines, its total of pairs and the
  order of its ranking. The whole of an audit's output and a plan's results are compared with plain
  models, on small generated inputs.
- Rounding, including that a small chance isn't written as 0%, reducing the fraction, and the average
  number of neighbors down.
- The exit codes, apart from an audit's 0 and 1, and that the command finishes without a panic.

As a check on what the claims mean, the outage chance is also compared with trying every draw on 45
small fleets, and with a second method on fleets of up to 44 servers. Each run checks that a chance
is from 0 to 1.

NOTES.md has the open questions and the smaller rules.
