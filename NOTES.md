# Notes

## Open questions about the spec
- **How far does rule 8 go?** Here it means that a thinned class's records are never classed, so nothing is thinned for crowding them. They're still training records, as the rule on neighbors says. So one can take another class's place among a rare record's neighbors, and they count toward the deviations. All classes also draw on one stream of random numbers, so one's size can change which of another's equally placed records a seed removes. The alternative is a stream for each class, which would change the dataset that every seed gives.

## Rules that must always hold
1. Each class ends at exactly its target count, or I'm told why it lacks suitable parents.
2. An invented row has two different parents of its own class, and each of its numbers lies between theirs.
3. An isolated record is never a parent.
4. My test records never leak into training. They're never parents, they affect nothing that's drawn or thinned, and they come back unchanged.
5. Every row says truthfully where it came from: it's one of my records, unchanged and not repeated, or just what its parents and blend give.
6. The same records, targets and seed give the same dataset.
7. A record's own copies never keep it from being isolated, and no row is drawn between two copies.
8. The records of a class that's being thinned never decide which records of another class go.

## Other rules
- Of equally distant neighbors, those of the record's own class come first, and then the earlier ones.
- Any feature that varies is measured in its standard deviations, even if it varies only by rounding, as 0.3 and 0.1 + 0.2 do.
- One suitable pair is enough for a class to grow.
- A target has no limit.
- At a blend of exactly one half, the categories are the second parent's.
- A target for a label that has no training records is met if it's 0, and otherwise fails with `NoParents`.
- If several classes lack parents, the failure names the one whose training records appear first. Labels with none come last.
- Test records aren't checked, so they may have missing values or other features.
- Labels and categories are compared exactly, including case and spaces.
