# Tenant Overlap Planner

`overlap` is a command for engineers who run many customers, or *tenants*, on shared servers. If each
tenant gets a small random subset of the servers, then one tenant's overload rarely covers all of
another's. This program works out exactly how rarely, and helps you to choose and keep such subsets.

- `overlap plan` compares subset sizes, and recommends the one with the lowest risk. That's its main job.
- `overlap assign` gives each tenant a safe subset of your real servers.
- `overlap audit` checks an existing assignment for dangerous pairs of tenants.

The servers are in *zones*, and a subset has to span them, which means that it has at least one server in
every zone. A tenant that overloads swamps all of its servers. Another tenant is *down* if that leaves it
fewer working servers than it needs, and the two are then a *dangerous pair*.

Build the program with the command below. The examples that follow run as shown, in order, from the
same folder.

    stet release -o out/overlap

## Choosing a size

Say that you have three zones of four servers, a tenant needs one working server, and two tenants may
overload at once. This compares subsets of three to six servers:

    out/overlap plan --zones 4,4,4 --sizes 3-6 --need 1 --noisy 2

The report ends with each size's chance that a *bystander*, a tenant that isn't overloading, goes down:

    size  subsets  outage chance  odds
       3       64         8.374%  1 in 11.94
       4      288          7.17%  1 in 13.95
       5      624         8.545%  1 in 11.7
       6      840          12.4%  1 in 8.063

    Recommended size: 4, with a bystander's outage chance of 7.17%.

**A plan may recommend a size for which `assign` has no room**, even if you give `--tenants`. It lets two
tenants draw the same subset, and `assign` doesn't. Here a size of 4 has only 288 subsets, so it can't hold
300 tenants, though a size of 5 can.

| Option | Meaning |
|-|-|
| `--zones` | the servers in each zone |
| `--sizes` | the candidate subset sizes, such as `3-6,9` |
| `--need` | how many working servers a tenant needs |
| `--noisy` | how many tenants may overload at once |
| `--tenants` | optional: how many tenants there are, to see how many of them a given one takes down on average |

Earlier in the report, each size has its exact chance, and a table of how the possible subsets overlap one
tenant's. That depends on how the tenant's servers are spread, so the report shows the spread that takes
down the most. Here it's two servers in one zone and one in each of the others:

    Size 4
    A bystander's outage chance is exactly 5947/82944.
    The worst single tenant (2 + 1 + 1) takes down 1 of 288 subsets:
    overlap  subsets  neighbor
          0       45  up
          1      126  up
          2       94  up
          3       22  up
          4        1  down
      total      288

With `--tenants`, one more table gives the average number of neighbors that go down when a given tenant
overloads: one that's picked before the others draw, and has the worst spread. **That's not the most that
any tenant takes down**, which can be far higher, since every tenant has its own chance to be unlucky.
With `--zones 33,33,33 --sizes 6 --need 2 --noisy 1 --tenants 5000` the average is 0.003283, and yet
nearly every such random assignment has some tenant that takes down one or two. `audit` ranks the tenants
of a real assignment by how many they take down.

The chances hold if each tenant's subset is drawn independently, with every subset that spans the
zones equally likely. Drawing any subset, and drawing again while it misses a zone, does that.
Taking one server from each zone and then filling up at random doesn't.

## Assigning servers

List your real servers in one file, which is called the *fleet*. Write each as `ZONE/NAME`, any number to
a line.

    cat > fleet.txt <<END
    east/1 east/2 east/3 east/4 east/5
    west/1 west/2 west/3
    END

In another file, give each tenant a line with its name and then its servers. A tenant with no servers is
new, and `assign` gives it `--size` of them:

    cat > tenants.txt <<END
    acme   east/1 west/1 west/2  # since May
    birch
    cedar  # signed today
    END

    out/overlap assign tenants.txt --fleet fleet.txt --size 4 --need 2 > assigned.txt

It writes `Kept 1, moved 0, added 2.` to standard error. In assigned.txt, only the lines of the tenants
that it placed have changed:

    acme   east/1 west/1 west/2  # since May
    birch east/1 east/3 east/5 west/3
    cedar east/3 east/4 west/2 west/3 # signed today

`assign` changes no file itself, so send its output to a new one. With `> tenants.txt`, the shell would
empty that file first.

### Who stays and who moves

A tenant that has servers stays, whatever its size, if it spans the fleet's zones, has the servers that it
needs, has none that's being drained (see below), and is in no dangerous pair with an earlier one that
stays. Any other tenant has to move. That's costly, so `assign` names the first and stops, unless you give
`--mend`.

**Check the fleet's spelling before you give `--mend`.** A misspelled zone, as in `esat/6`, is a zone of its
own. Every tenant then misses that zone, and `--mend` moves them all onto it. The first line of an audit
lists the zones.

Those that move are placed first, and then the new ones. Each gets a subset of exactly `--size` that spans
the zones and is in no dangerous pair with those that stay or were placed before it. One that moves keeps
as many of its servers as such a subset allows, and each subset that remains is equally likely.

The same input and `--seed N` always give the same output, and the seed is 0 if it's left out. The tenants
and the fleet are mixed into the seed, so you don't need a new one for each run.

If no subset is safe for a tenant, `assign` says that there's no room for it. Earlier draws aren't
reconsidered, so **another seed may find room**.

**A plan's chances assume independent draws, and these aren't**, since each avoids the tenants before
it. After `assign`, no single overload takes a neighbor down, but several at once still can, and the
plan's chance of that isn't exact for this assignment.

### Names and comments

`assign` and `audit` read the two files in the same way. Either file may be `-` for standard input, but
not both. A name is one word, and names are compared exactly. A word that begins with `#` starts a
comment, so to comment a tenant out, put `# ` before its line.

**A `#` at the start of any word of a name turns the rest of the line into a comment.** The program refuses
the likeliest of these slips, but it can't catch them all:

| A tenant's line | How it's read |
|-|-|
| `Store#1 east/1` | This is the tenant `Store#1`, with one server. |
| `Store east/1 #1 east/2` | This is the tenant `Store`, with one server. A comment after a server may have any words. |
| `#42 east/1` or `Store #1 east/1` | These are refused, since a server follows a word that begins with `#`. Put a space after the `#` if it's a comment. |
| `Store #1 Main east/1` | **This is a new tenant, `Store`, with a comment**, so `assign` gives it other servers. |
| `#42` | **This is only a comment**, so that tenant gets no servers, and nothing reports it. |

A name can't have a character that doesn't show, such as a zero-width space. The error names the word and
the first such character, as `U+200B`, whether it's in either file or in `--drain`.

## Retiring a server

1. Drain it while it's still in the fleet's file. For several, join them by commas, as in
   `--drain east/4,west/2`.

       out/overlap assign assigned.txt --fleet fleet.txt --size 4 --need 2 --mend --drain east/4 > drained.txt

   Each tenant that has a drained server moves, and keeps as many of its others as it safely can. If
   the assignment passed its audit, nobody else moves. Here only one line changes:

       cedar east/2 east/3 west/2 west/3 # signed today

   **A tenant that's larger than `--size` is cut to that size when it moves**, even for one drained
   server. With `--size 4`, one that had twelve servers is left with four, and is only counted as moved.

2. Move the data of the tenants whose lines changed, and use drained.txt from then on.
3. Take the server out of the fleet's file.

**`--drain` holds for one run only.** Until the server is out of the fleet's file, give the option to
every `assign`, or a tenant may be put there again.

No tenant that's placed gets a drained server, whether it moves or is new. Keeping the most servers,
equal chances and "no room" all go by the subsets that have none, and `--size` can't be above the
number of servers that are left.

Draining can't retire a whole zone. A tenant still needs a server in every zone of the fleet's file, so
there's no room for anybody once all of a zone's servers are drained.

## Auditing an assignment

What `assign` writes passes an audit with the same fleet and need. Audit it again after any edit by
hand. This assignment doesn't pass:

    out/overlap audit - --need 2 --fleet fleet.txt <<END
    acme   east/1 west/1 west/2
    birch  east/1 east/2 west/1 west/3
    cedar  east/3 east/4
    END

It prints:

    Assignment: 3 tenants on 8 servers in 2 zones (east: 5, west: 3).
    A tenant needs 2 working servers.

    dangerous pair: birch takes down acme, leaving it 1 of 3 servers
    zone rule: cedar has no server in west

    neighbors down  if this tenant overloads
                 1  birch

    Dangerous pairs: 1
    Tenants that miss a zone: 1
    Tenants with too few servers: 0

An assignment with a server that the fleet doesn't list is refused. A tenant has to have a server in every
zone of the fleet, even a zone that nobody else uses.

`--fleet` is optional, but without it the audit knows only the servers that the assignment names, and
**can exit with 0 for an assignment that's dangerous**. A misspelled server then counts as another one,
which can hide a dangerous pair, and a zone that every tenant misses goes unnoticed.

The audit looks at one overload at a time, and not at tenants that are only dangerous together.

## Exit codes

The exit code is 0 if all is well, 2 for bad input and 3 if output was lost. It's 1 if an audit found
something, or if `assign` found no room for a tenant, or one that has to move without `--mend`. With 1
or 2, `assign` writes nothing to standard output.

## How long it takes

Most jobs take a second or so. For example, that's about how long it takes to plan for six unequal zones,
or to assign, drain or audit 100,000 tenants that each have 6 of 99 servers and need 2.

Nothing is approximated and **there's no limit on the work**, so these can take minutes or far longer:
- A plan is slow with many *unequal* zones. Eight take several seconds, and each one more costs several
  times as much, while equal zones are cheap. Large sizes and a large `--noisy` are slow too, and if they're
  in the millions, a plan may run until it's stopped or memory runs out.
- An audit's time grows with the need, and with the square of the number of tenants that share servers.
  Assigning takes about as long as auditing its result, as long as most subsets are safe.
- Assigning is slow when only a tiny share of a great many subsets is safe, since it can only say that
  there's no room once it has ruled them all out. That happens if the need is close to the size, or if the
  fleet is nearly full, as it may be once you raise the need or drain many servers.
- Even with room, mending can be slow for a tenant that had more than about 20 servers, if it shares most
  of them with several neighbors.

## What's proved, and what's tested

The compiler proves, for every input, that a plan's counts and outage chances are exact, that an audit's
findings are right, and that what `assign` chooses is safe. Splitting the input into names, writing the
results as text, and the equal chances of `assign` are only tested. `stet prove --thorough` checks the
proofs, and `stet test --thorough --scripts` runs the tests.

### Proved of a plan

These hold whenever the calculation finishes. src/draws.stet says what the numbers mean, by listing every
subset that has a server in every zone.
- The number of subsets, and each count by overlap, is what that list gives, and the counts add up
  to the number of subsets.
- The outage chance is exact, for any fleet and any number of noisy tenants. Of all the ways that a
  bystander and the noisy tenants can draw, it's the share that leave the bystander too few servers.
  A server that's swamped twice is lost once. The chance is never zero.
- The tenant that's shown as the worst has the candidate's size and a server in every zone, and no
  tenant takes down more subsets.
- Every candidate that spans the zones, meets the need and fits the fleet is weighed once, and no
  other. None has a lower outage chance than the one that's recommended, and a tie goes to the
  smaller size.
- The odds are written as "never" or "always" just when that's so, and only a certain outage is
  written as 100%.

### Proved of an audit

These hold from the point where a line has been split into names.
- No name that's accepted has a character that isn't printable or doesn't show. Which characters
  those are is only tested.
- A line's first name is its tenant, which has just the servers that the other names give. Servers
  are the same just if their names are, and a server's zone is what comes before the slash.
- Adding that tenant is refused just if its name has a slash or is taken, or a server isn't
  `ZONE/NAME`, is there twice, or is missing from a fleet that's given.
- A line of a fleet's file that's accepted adds just the servers that it names, in order. No server is
  in a fleet twice, and each is `ZONE/NAME`. That a good line is accepted is only tested.
- An assignment or a fleet that's accepted has a server, and no name that's written in two ways. Which
  spellings count as one name is only tested.
- Each tenant's findings are passed on for writing once, and they're exact: the zones that it misses,
  whether it has too few servers, every tenant that takes it down, and how many servers each leaves
  it. So are the numbers of tenants that miss a zone or have too few servers, and how many neighbors
  each tenant takes down.
- An audit that reads its file and writes its report gives the exit code 0 just if every tenant has a
  server in every zone, and enough servers that work even while any one other tenant overloads.
  Otherwise it gives 1. One that can't read its file or write its report gives neither.
- With a fleet, it gives 0 only if every tenant's servers are in the fleet, and every tenant has a
  server in every zone of the fleet.
- The dangerous pairs depend only on the need and the names of each tenant's servers, so a fleet that
  lists those servers doesn't change them.

### Proved of assigning

These hold of the servers that `assign` chooses, whenever it finishes.
- Every tenant is there, in its place. Each has servers of the fleet, one or more in every zone and as
  many as it needs, and no pair is dangerous.
- No tenant has a server that `--drain` names.
- A tenant stays just if the rule under "Who stays and who moves" says so, and then keeps exactly its
  servers. One that moves or is new gets exactly `--size`, however many it had. Without `--mend`,
  nobody moves.
- A tenant that moves keeps as many of its servers as any safe subset would. A safe subset has the size,
  spans the zones, has no drained server, and is in no dangerous pair with the tenants that stay or were
  placed earlier.
- `assign` says that there's no room for a tenant only if no subset is safe for it.

These rely on a check that's made on every random draw: that it has the right size, no server twice and
the right number of old servers. If that check failed, the command would stop with a panic.

### Only tested

These things are tested, and not proved:
- That `assign` gives each safe subset the same chance, over many seeds and over many runs that share one.
- That `assign` places those that move before the new ones, names the first that has to move and its
  first drained server, and repeats its output for a seed. Its whole output, with the counts, is compared
  with a plain model that tries every subset, and is then audited.
- Reading the options and passing them on, splitting `--drain` into names, and refusing a bad list or a
  size that can't work.
- Splitting the files into lines and names, reading every line, and refusing a stray line break, a
  control character in a comment, or a comment that looks like a tenant or the rest of its line. So is
  which word and character a refusal names.
- Turning the results into text, including the audit's first two lines, its total of pairs and the
  order of its ranking. The whole of an audit's output and a plan's results are compared with plain
  models, on small generated inputs.
- Rounding, including that a small chance isn't written as 0%, reducing the fraction, and the average
  number of neighbors down.
- The exit codes, apart from an audit's 0 and 1, and that the command finishes without a panic.

As a check on what the claims mean, the outage chance is also compared with trying every draw on 45
small fleets, and with a second method on fleets of up to 44 servers. Each run checks that a chance
is from 0 to 1.

NOTES.md has the rules that must always hold, and the smaller ones that this page leaves out.
