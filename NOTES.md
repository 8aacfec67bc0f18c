# Notes

## Open questions about the spec
- **Do test records count toward a target?** Here they don't. They come back untouched in a list of their own, and a target counts training rows. Otherwise a target below a class's number of test records could be missed for a reason other than a lack of parents.
- **Does thinning at the border remove the border's common records, or spare them?** Here it removes them first, which gives the rare class room.
- **What is a suitable pair?** Here, two records of one class, neither isolated nor marked for testing, one of which is among the other's nearest neighbors. So two distant clusters aren't joined by rows that cross the common class.

## Rules that must always hold
1. Each class ends at exactly its target count, or I'm told why it lacks suitable parents.
2. An invented row has two different parents of its own class, and each of its numbers lies between theirs.
3. An isolated record is never a parent.
4. My test records never leak into training. They're never parents, they affect nothing that's drawn or thinned, and they come back unchanged.
5. Every row says truthfully where it came from: it's one of my records, unchanged and not repeated, or just what its parents and blend give.
6. The same records, targets and seed give the same dataset.

## Other rules
- A class is rare if it has to grow, or if it's smaller than a class that has to be thinned. Only rare classes have `neighborhoods`.
- Of equally distant neighbors, those of the record's own class come first, and then the earlier ones. With fewer other training records than `neighbors`, all of them are neighbors.
- At a blend of exactly one half, the categories are the second parent's.
- A target for a label that has no training records is met if it's 0, and otherwise fails with `NoParents`.
- If several classes lack parents, the failure names the one whose training records appear first. Labels with none come last.
- Test records aren't checked, so they may have missing values or other features.
- Labels and categories are compared exactly, including case and spaces.
