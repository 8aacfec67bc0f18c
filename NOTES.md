# Notes

## Rules that must always hold
They hold with any weights, units and steps.

1. Each class ends at exactly its target count, or I'm told why it lacks suitable parents.
2. An invented row has two different parents of its own class, which aren't copies, and each of its numbers lies between theirs. Two records are copies if their labels and all their features of weight above 0 are equal.
3. An isolated record is never a parent, and a record's own copies never keep it from being isolated.
4. My test records never leak into training. They're never parents, they affect nothing that's drawn, thinned or suggested, and they come back unchanged.
5. Every row says truthfully where it came from: it's one of my records, unchanged and not repeated, or just what its parents, its blend and my steps give.
6. The same records, targets, options and seed give the same dataset.
7. Nothing is thinned for crowding a class that's itself thinned.
8. A feature of weight 0 decides nothing. Whatever finite numbers or categories it holds, I get the same kinds, neighbors, kept records, parents and blends.
9. A step changes nothing but that number in the invented rows, so kinds, neighbors, kept records, parents and blends are as they'd be without it. The number is the nearest multiple between its parents', at every size where a float can show the step. If there's none between them, it's the nearer parent's number.
10. A record's neighbors are its truly nearest, however huge or tiny any number is, and an exact tie goes to its own class. Numbers, weights and units count as the floats that they are.

## Other rules

### Records and refusals
- Labels and categories are compared exactly, including case and spaces.
- Test records aren't checked, so they may have missing values or other features.
- A NaN or an infinity makes a bad record even in a feature of weight 0.
- A target has no limit.
- A target for a label that has no training records is met if it's 0, and otherwise fails with `NoParents`.
- If several classes lack parents, the failure names the one whose training records appear first. Labels with none come last.
- `NoParents` counts the class's training, isolated and test records.

### Weights, units and steps that are refused
- Besides one that isn't allowed, a description is refused if the training records have no such feature, or if a number of weight above 0 has a training value that's more than 1e100 of its units from 0.
- A value's units from 0 are its size over its unit, as floats divide, so rounding decides a value that's almost exactly 1e100 units out.
- A description is checked even if no class is rare. With no training records, a weight, unit or step that isn't allowed is still refused, and so is such a unit or step on a number of weight 0.
- `classify` checks the steps, and otherwise ignores them.
- The failure names the earliest feature, numbers before categories. If that has several faults, it gives the first of these: its weight, its unit, its step, that there's no such feature, and the earliest training value that's too many units from 0.
- A weight of -0 is a weight of 0.

### Neighbors and copies
- `classify` classes whichever label it's given, rare or not.
- A standard deviation is the exact one of the training records, over their count and not one less.
- A number that varies and has no unit is measured in its standard deviations, even if it varies only by rounding, as 0.3 and 0.1 + 0.2 do.
- In copies, 0 and -0 are equal, and numbers that differ by however little are not.
- Apart from not being each other's neighbors, copies are ordinary records. They're kept, they count toward targets, deviations and a refusal's counts, and several may be another record's neighbors.

### New rows
- One suitable pair is enough for a class to grow.
- At a blend of exactly one half, the categories are the second parent's.
- A feature of weight 0 is still blended, or taken from the nearer parent.
- A new row may equal a record or another new row. It's still invented, has the blend that was drawn, and counts toward the target.

### Steps
- Multiples count from 0, both ways, and zero is never -0.
- A step of up to 10 significant digits counts as typed even if it doesn't divide 1, so three steps of 0.3 are 0.9. A step that floats give for 1 over a whole number, such as `1.0 / 3.0`, counts as that fraction. Any other counts as the float that it is, and so does one below 2.3e-308, where floats lose digits.
- A number that's exactly halfway goes toward the second parent. Halfway goes by the blended float. With a step of 0.1, 20.25 is halfway, but the float that prints as 20.15 is a little nearer to 20.1.
- A step that's too fine for a value leaves it as it is. It's too fine if it's no more than the gap from that value to the next float toward 0.

### Suggested weights
- The label's training records are compared with all the other training records, and copies count like any record.
- A number's separation is the largest difference, either way, between the shares of the two groups that lie in any one range of values, ends included. A category's is the largest such difference for any one of its values.
- A weight is the exact square of the separation, rounded down to a hundredth, but at least 0.01.
- If both groups are empty, the failure says that the label has no training records.

### Time
- The order of the records makes no difference to the time, and weights and units cost none.
- Thinning two common classes takes no longer than thinning one of their total size.
