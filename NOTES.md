# Notes

## Open questions about the spec
- **Do test records count toward a target?** Here they don't. They come back untouched in a list of their own, and a target counts training rows. Otherwise a target below a class's number of test records could be missed for a reason other than a lack of parents.
- **Does thinning at the border remove the border's common records, or spare them?** Here it removes them first, which gives the rare class room.
- **What is a suitable pair?** Here, two records of one class, neither isolated nor marked for testing, one of which is among the other's nearest neighbors. So two clusters aren't joined across the common class, unless fewer than `neighbors` records lie between them.
- **Is the smaller of two common classes rare?** Here it is, if the larger is thinned. The larger is then thinned first at their shared border, and the search is slow: a minute for two classes of 100,000, against half a second for one of 200,000. The alternative is that a class that's itself thinned is never rare.
- **Is one suitable pair enough?** Here it is, even if the two are duplicates. Fifty isolated records are refused, but with one of them entered twice, every new row is a copy of that one. The alternatives are to count duplicates once, or to ask for a least number of parents.
- **Should ties favor a record's own class?** Here they do, so six rare records that look just like 50,000 common ones are all safe. The alternative is to judge a record by all those that tie, which would leave coarse data with fewer parents.
- **Is the standard deviation the right measure?** Here it's used whatever the feature holds. One 9999999 can make a well separated class look isolated, and a feature that varies only by rounding, as 0.3 and 0.1 + 0.2 do, counts in full. The alternatives are a measure that ignores both, or weights from the caller.
- **Should a target have a limit?** Here it has none, so one that's mistyped as billions fills memory and ends the program. The alternative is an option for the most rows, and a failure above it.

## Rules that must always hold
1. Each class ends at exactly its target count, or I'm told why it lacks suitable parents.
2. An invented row has two different parents of its own class, and each of its numbers lies between theirs.
3. An isolated record is never a parent.
4. My test records never leak into training. They're never parents, they affect nothing that's drawn or thinned, and they come back unchanged.
5. Every row says truthfully where it came from: it's one of my records, unchanged and not repeated, or just what its parents and blend give.
6. The same records, targets and seed give the same dataset.

## Other rules
- A class is rare if it has to grow, or if it's smaller than a class that has to be thinned. Only rare classes have `neighborhoods`.
- Of equally distant neighbors, those of the record's own class come first, and then the earlier ones. With fewer other training records than `neighbors`, all of them are neighbors.
- At a blend of exactly one half, the categories are the second parent's.
- A target for a label that has no training records is met if it's 0, and otherwise fails with `NoParents`.
- If several classes lack parents, the failure names the one whose training records appear first. Labels with none come last.
- Test records aren't checked, so they may have missing values or other features.
- Labels and categories are compared exactly, including case and spaces.
