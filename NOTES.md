# Notes

## Open questions about the spec
- Should `# #1 east/1` be refused? Its second and third words are like those of `Store #1 east/1`. Today
  it's a comment, since a space after the first `#` is how any line is commented out.

## Rules that must always hold
1. Only subsets with a server in every zone are counted, and each of them once.
2. The counts by overlap add up to the number of those subsets.
3. The outage chance is exact, and a server that two tenants swamp is lost once.
4. No candidate has a lower bystander risk than the size that's recommended.
5. A size that leaves a tenant too few servers, or can't span the zones, is never recommended.
6. The audit reports every dangerous pair, and no pair that's safe.
7. A risk is never rounded to "never" or to "always".
8. The tenant that's shown as the worst is one that could be drawn, and none takes down more.
9. An audit exits with 0 only if no tenant misses a zone, has too few servers or can be taken down.
10. An audit with a fleet exits with 0 only if every server in the assignment is in the fleet, and every
    tenant has a server in every zone of the fleet.
11. Giving a fleet that lists an assignment's servers never changes its dangerous pairs.
12. What `assign` writes has every tenant, and passes `audit` with the same fleet and need.
13. A tenant that stays keeps exactly its servers, and without `--mend` nobody moves.
14. `assign` says that there's no room for a tenant only if no subset without a drained server is safe
    beside those that stay or were placed before it.
15. No tenant in what `assign` writes has a drained server.
16. Every subset that's allowed for a tenant is equally likely, also over runs that share a seed.
17. A tenant that moves keeps as many of its servers as it safely can.

## Other rules
- To span the zones is to have at least one server in every zone, however unevenly they're spread.
- What misbehaves is tenants. Servers that fail by themselves aren't counted.
- The audit looks at one overload at a time. Tenants on servers {1, 2}, {2, 3} and {1, 3} pass with a
  need of 1, though any two take down the third.
- Neither a plan nor assigning has a limit on its work, and README.md says what makes them slow.
- A tie for the lowest risk goes to the smaller size. Risks are compared exactly, not as printed.
- Candidates that can't span the zones, are below the need or are above the fleet are left out, and
  the report says so. If none is left, that's an error.
- Two tenants may draw the same subset, so the worst tenant's own subset is among those it takes down.
- `--need` and `--noisy` have no defaults, since a default could understate the risk. Both are at
  least 1, `--tenants` has to be above `--noisy`, and no option may be given twice.
- Rounded numbers have four significant digits, but those from 1,000 to a trillion are whole numbers.
  A chance just short of certain is `>99.99%`.
- A dangerous pair has a direction, so two tenants that take each other down count as two pairs.
- A tenant with fewer servers than it needs is reported as down already, and as nobody's victim. It
  can still take others down.
- The report's first line counts the fleet's servers and zones, used or not. Zones are listed, there and
  in a `zone rule:` line, in the order that the fleet first names them. Without a fleet, the servers
  and zones are those that the assignment names, in its order.
- A server that nobody uses isn't a finding.
- In an assignment, spaces, tabs and commas separate names, and a word that begins with `#` starts a
  comment. Names are compared exactly, and `east/1` and `west/1` are different servers.
- An assignment's line is refused if its first word is `#` with anything joined to it, and its second
  has the form `ZONE/NAME`, as in `#42 east/1`. The same goes for its second and third words, as in
  `Store #1 east/1` or `#Store #1 east/1`, unless the first is a lone `#` or has a slash. Every other
  comment is skipped, such as `# 42 east/1` or `# #42 east/1`.
- The audit refuses a file with no servers, a repeated tenant, a server that's twice on one line, a
  server that isn't `ZONE/NAME`, a tenant's name with a slash, or a name that isn't printable UTF-8.
- A character that doesn't show isn't printable: a no-break or zero-width space, a joiner, a variation
  selector, or one that's private or unassigned. A comment may have them.
- A line ends with LF or CR LF. Any other line break, and any control character but a tab, is
  refused, even in a comment.
- Refusing such a character, in either file or in `--drain`, names the word and the first character that
  it can't have, as `U+200B`. For bytes that aren't UTF-8, it names just the word.
- A file is refused if the names of two servers, two zones or two tenants differ only in how Unicode
  encodes the same letters, as é can be one character or two. Letters that merely look alike, such as
  a Latin and a Cyrillic e, are different.
- It's also refused if two such names differ only in the quotes, brackets, backslashes or `.:;|` at
  their ends, as happens in a quoted CSV field. A name that's always written with them keeps them.
- A fleet's file has servers as `ZONE/NAME`, any number to a line. Its separators, comments, line ends,
  refused characters and names written in two ways are as in an assignment, but `#42 east/1` is a
  comment there.
- A fleet with no server, a server twice, or a word that isn't `ZONE/NAME` is refused. Every error about
  that file says that it's the fleet's, and names the word where one is at fault.
- The fleet's file is checked before the assignment is read. For a server that the fleet doesn't list,
  the error gives the first one and its line.
- `assign` reads and refuses both files as the audit does, even with `--mend`, so a server that has left
  the fleet can't be drained. But it accepts a file with no servers, if that has a tenant.
- `assign` refuses a size that's below the need or the number of zones, or above the number of servers
  that aren't drained, even if nobody has to be placed.
- `--drain` takes the fleet's servers, used or not, joined by commas in any order. Spaces around a name
  are ignored, as in `--zones`. An empty list or entry is refused, and so is a server that the fleet
  doesn't list or that's given twice, which the error names.
- `--drain` doesn't retire a zone. With all of a zone's servers drained, there's no room for anybody.
- A tenant with no servers is new. Any other stays, whatever its size, if it has no drained server, spans
  the fleet's zones, has the servers that it needs, and is in no dangerous pair with an earlier one that
  stays. The rest move.
- Without `--mend`, `assign` names the first tenant that has to move. If that has a drained server, it
  names the first on its line, and doesn't point to an audit, even if the tenant is also unsafe.
- Those that move are placed first and then the new ones, each in the file's order. One that moves keeps
  as many of its servers as a safe subset allows, and each subset that remains is equally likely. Only
  subsets with no drained server count.
- A placed tenant's line has its name, its servers in the fleet's order, and its comment from the `#` to
  the line's end, joined by single spaces. Every other line is written as it was, but ends with LF.
- A byte-order mark at the start of the assignment is written back.
- The seed is any whole number from 0. Seeds that differ by a multiple of 2^64 draw alike.
- The draws depend on the seed, the size, the need, the fleet, the drained servers, and every tenant's
  name and servers. They don't depend on comments, separators, line ends or the order of `--drain`.
