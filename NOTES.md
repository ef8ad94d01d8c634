# Notes

## Open questions about the spec
- **What does "subsets span zones" mean?** It's read as "at least one server in every zone". It
  could also mean "at least two zones" or "spread evenly", and those would give other numbers.
- **What is it that "may misbehave at once"?** It's read as tenants, since the spec goes on to a
  server that two tenants swamp. Servers that fail by themselves aren't counted.
- **Should the audit look beyond pairs?** The spec says "dangerous pairs", so it doesn't look for
  two or more tenants that take down a third only together.

## Rules that must always hold
1. Only subsets with a server in every zone are counted, and each of them once.
2. The counts by overlap add up to the number of those subsets.
3. The outage chance is exact, and a server that two tenants swamp is lost once.
4. No candidate has a lower bystander risk than the size that's recommended.
5. A size that leaves a tenant too few servers, or can't span the zones, is never recommended.
6. The audit reports every dangerous pair, and no pair that's safe.
7. A risk is never rounded to "never" or to "always".
