# Notes

## Rules that must always hold
1. Only subsets with a server in every zone are counted, each of them once, and the counts by overlap
   add up to their number.
2. The outage chance is exact, and a server that two tenants swamp is lost once.
3. The size that's recommended spans the zones and meets the need, and no candidate that does has a
   lower bystander risk.
4. A risk is never rounded to "never" or to "always".
5. The tenant that's shown as the worst is one that could be drawn, and none takes down more.
6. The audit reports every dangerous pair and no pair that's safe, with or without a fleet.
7. An audit exits with 0 only if no tenant misses a zone, has too few servers or can be taken down. If
   it's given a fleet, the zones are the fleet's, and every tenant's servers have to be in it.
8. What `assign` writes has every tenant and no drained server, and passes `audit` with the same fleet
   and need.
9. A tenant that stays keeps exactly its servers, and one that moves keeps as many as it safely can.
   Without `--mend`, nobody moves.
10. `assign` says that there's no room for a tenant only if no subset without a drained server is safe
    beside those that stay or were placed before it.
11. Every subset that's allowed for a tenant is equally likely, also over runs that share a seed.

## Other rules

### Plans
- Servers that fail by themselves aren't counted.
- Risks are compared exactly, not as printed.
- The report says so if candidates were left out. If none is left, that's an error.
- Two tenants may draw the same subset, so the worst tenant's own subset is among those it takes down.
- Rounded numbers have four significant digits, but those from 1,000 to a trillion are whole numbers.
  A chance just short of certain is `>99.99%`.

### Options
- `--need` and `--noisy` have no defaults, since a default could understate the risk. Both are at
  least 1, `--tenants` has to be above `--noisy`, and no option may be given twice.
- `assign` refuses a size that's below the need or the number of zones, or above the number of servers
  that aren't drained, even if nobody has to be placed.
- `--drain` takes any of the fleet's servers, used or not. Spaces around a name are ignored, as in
  `--zones`. An empty list or entry is refused, and so is a server that the fleet doesn't list or that's
  given twice, which the error names.
- The seed is any whole number from 0. Seeds that differ by a multiple of 2^64 draw alike.

### Both files
- Spaces, tabs and commas separate words. `east/1` and `west/1` are different servers.
- A line ends with LF or CR LF. Any other line break, and any control character but a tab, is refused,
  even in a comment. For bytes that aren't UTF-8, there or in `--drain`, the error names just the word.
- The characters that don't show include no-break and zero-width spaces, joiners, variation selectors,
  and those that are private or unassigned. A comment may have them.
- A file is refused if the names of two servers, two zones or two tenants differ only in how Unicode
  encodes the same letters, as é can be one character or two, or in the quotes, brackets, backslashes or
  `.:;|` at their ends, as happens in a quoted CSV field. A name that's always written with those keeps
  them. Letters that merely look alike, such as a Latin and a Cyrillic e, are different.

### The fleet's file
- It's refused if it has no server, a server twice, or a word that isn't `ZONE/NAME`. Every comment in
  it is skipped, even `#42 east/1`.
- It's checked before the assignment is read. Every error about it says that it's the fleet's, and
  names the word where one is at fault.

### The assignment's file
- It's refused if it has a tenant twice, a tenant's name with a slash, a server twice on one line, or a
  server that isn't `ZONE/NAME`. `audit` also refuses one with no server, and `assign` one with no tenant.
- For a server that the fleet doesn't list, the error gives the first one and its line. That holds even
  with `--mend`, so a server that has left the fleet can't be drained.
- `#Store #1 east/1` is refused as `Store #1 east/1` is, but `#e/1 #1 east/1` is a comment, since its first
  word has a slash. A line whose first word is a lone `#` is always a comment, even `# #1 east/1`.

### Audits
- A dangerous pair has a direction, so two tenants that take each other down count as two pairs.
- A tenant with fewer servers than it needs is reported as down already, and as nobody's victim. It
  can still take others down.
- The report's first line counts the fleet's servers and zones, used or not, and a server that nobody
  uses isn't a finding. Zones are listed, there and in a `zone rule:` line, in the order that the fleet
  first names them, or without a fleet, the assignment.

### Assigning
- If the tenant that stops a run without `--mend` has a drained server, the error names the first on its
  line, and doesn't point to an audit, even if the tenant is also unsafe.
- Those that move are placed in the file's order, and so are the new ones.
- A placed tenant's line has its name, its servers in the fleet's order, and its comment from the `#` to
  the line's end, joined by single spaces. Every line that's written ends with LF, and a byte-order mark
  at the start of the assignment is written back.
- The draws depend on the seed, the size, the need, the fleet, the drained servers, and every tenant's
  name and servers. They don't depend on comments, separators, line ends or the order of `--drain`.
