# Reviews

## 2027-01-08, at efe262b
I called the built package from a program that isn't committed.
- 4,000 random jobs, with ties, copies, test records, huge and tiny numbers, weights, units and steps. Neighbors and suggested weights agreed with exact fractions, the counts and the order of thinning were right, and neither steps nor features of weight 0 decided anything.
- 28 steps against exact fractions, with records from 1 to 2^51 steps from 0, on both sides.
- Times for 5,000 rare records among 50,000, with equal, sorted and wild numbers and 500 neighbors. Also 10,000 classes, 20,000 features, and every record as a neighbor.
- README.md's examples and the demo, which do as it says. I didn't try a target that exhausts memory.

### Bugs
**1. With a step such as 1/1024, large numbers come out beside a multiple, and not on it.**
- Input: times in seconds, from a clock that ticks 1,024 times a second. Faulty at 1000000000 and 1000000001, then good at 1000000100 and 1000000101, with a step of 0.0009765625, 1 neighbor, seed 0 and a target of 1,002 faulty.
- Right answer: every new number is a whole number of ticks. The step divides 1 evenly, so the ticket promises the number that typing it gives. It's 8,192 floats wide here, so it isn't too fine, and a float holds each multiple exactly. The row from record 1 to record 0 with a blend of 0.7329967790569901 should be 1000000000.2666015625, which prints as 1000000000.2666016.
- What happened: that row is 1000000000.2666014, and 453 of the 1,000 new rows aren't multiples. The error is tiny, but no real record has such a value, which is the giveaway that steps are meant to remove.
- It's the same for 93 of 1,000 rows with a step of 1/4096 between 1800000000 and 1800000001, and for 279 with 1/16384 between 120000 and 120001. Near a parent, a row can be a whole step off: with a step of 1/128, one that should equal its parent's 960737240945.1406 was 960737240945.1486. Steps of 1, 0.1, 0.05, 0.001 and 1/32768 were right at every size.

**2. One record that marks its numbers as missing by the largest float makes a call take minutes.**
- Input: 10,000 faulty records with 20 numbers drawn from a normal distribution of mean 1 and deviation 1, then 100,000 good ones of mean 0, and one good record whose 20 numbers are all 1.7976931348623157e308. The target is 20,000 faulty, with the default options.
- Right answer: a dataset in about 3 s, as when that record holds 9999999 or 3.4e38. The record is allowed. README.md advises replacing such numbers, but only because they flatten a feature, and its times don't mention them.
- What happened: it took 210 s on four cores. With 5,000 among 50,000 it took 51 s in place of 0.7 s. It's fast if only one of the record's numbers is wild.

### For the owner to decide
These follow README.md or NOTES.md, but could hurt a user. There is 1 neighbor in the first three.
1. **A record that's a hair off its step skews the new rows.** This adds to the open question in NOTES.md. Faulty at 20.200000000000003, which is `202 * 0.1`, and 20.3, with a step of 0.1: all 1,000 new rows are 20.3, where the ticket's rounding gives 20.2 for half. Readings that were stored as 32-bit floats do the same: between 20.1 and 20.4, only 20.2 and 20.3 turn up. Should a record that close count as on its multiple?
2. **Rounding breaks ties between gauge readings, and can refuse a class.** Faulty at 20.2 and 20.3, then good at 20.1 and 30, with or without a unit of 0.1. As typed, 20.2 has a tie, which its own class should win. But it's isolated, and the class can't grow. With 202, 203, 201 and 300, both are safe.
3. **A number that varies only by rounding counts in full.** Faulty (0, 0.3) and (1, 0.1 + 0.2), then good (10, 0.3) and (11, 0.1 + 0.2): both faulty records are isolated. With 0.3 throughout, both are safe.
4. **One wild number switches its feature off, and nothing says so.** 50 faulty records lie 10 deviations from 50,000 good ones in one of two numbers, and all are safe. Add a good record with 9999999 there, and all 50 are isolated.
5. **A class that's far from all others is refused if its records are all copies.** 50 faulty at 9, and 500 good at 0, 1 and 2, fail as "50 of them isolated". One more faulty at 10 lets the class grow.

## 2027-01-08, at 699176e
A second look at the same code, where the review above didn't go. I added the package to a program that isn't committed, as README.md says to.
- Wild numbers in a rare record, and beside a category, with and without a unit. I worked out the right neighbors in exact fractions.
- Times for a million records with one to three numbers, sorted and shuffled. Also sparse, tiny and all-category features, which were at most twice as slow as ordinary numbers.
- One core against four, a development build against an optimized one, and the least and greatest seeds. Each seed gave the same dataset every way. Shuffling 100 grids of whole numbers changed no kind.
- 31 steps, such as 1/60, 1/255 and 2.54, up to 10^12 steps from 0 on both sides. All were right but 1.602176634e-19, whose far multiples are off in their last digit, much as in bug 1 above.
- No records, no features, the greatest `neighbors`, and a target of 10^12.

### Bugs
**1. One huge number makes isolated records parents, with no warning.** A huge number is how some tools mark a value as missing. Both inputs have seed 0 and 5 neighbors.
- Input A: good at 0, 1, … 999, then faulty at -10, -11, -12, -13, -14 and 1e20. The target is 1,006 faulty.
- Right answer: record 1005, at 1e20, is isolated and no parent. Its neighbors are 999, 998, 997, 996 and 995, and all 1,000 good records are nearer to it than any faulty one. Every new row is between -14 and -10, as happens when it holds 9999999 or 1e15.
- What happened: it's *safe*, and its neighbors are 1000 to 1004, the five records that are farthest from it. It's a parent of 166 of the 1,000 new rows, which go up to 9.96e19. It's the same with 1e19 and 3.4e38, and with a unit of 1, which is README.md's remedy for a wild number.
- Input B: good (0, steel), (1, steel), … (999, steel), then faulty (100.5, brass), (500.5, tin) and (900.5, zinc), then good (1e13, steel). The target is 1,000 faulty.
- Right answer: it's refused, since all three are isolated, as it is without the last record or with 1e12 there. Record 1001's neighbors are 500, 501, 499, 502 and 498. Its category differs from every other record's, so the number alone decides, however little it counts.
- What happened: record 1001 is borderline, with neighbors 1000, 1002, 0, 1 and 2. The call returns 997 new faulty rows from 100.5 to 900.4, right across the good ones. It's the same with 1e20. Here a unit of 1 does give the right answer.
- Why I count it: SPEC.md says that isolated records are never parents, and ae1bcee treated this same harm as a bug. The claims permit it, since they define "nearest" in floats, and README.md warns that rounding may reorder distances that are almost equal. But a reader wouldn't expect that to put the farthest records first, or to change a refusal into a dataset.

**2. Records that are sorted by their number take minutes, and in the opposite order seconds.**
- Input: a million records with one number each, 0, 1, … 999999 in that order. The last 30,000 are faulty, as in a file sorted by a width that has a limit, and the rest are good. The target is 60,000 faulty, with the default options.
- Right answer: a dataset in about 7 s, as when the same records are reversed. README.md's times don't mention sorting, and allow less than double for rare records that are all together.
- What happened: it took 129 s on four cores. With 10,000 faulty it took 49 s, against 2.5 s reversed and 2.2 s shuffled.
- The rare records needn't be together. A log of a million rows in time order, with 1% faulty throughout, a time in seconds that has a unit of 60, and two normally distributed numbers, took 24 s, against 3.5 s shuffled. With no unit it took 4 s.

### For the owner to decide
These follow README.md or NOTES.md, but could hurt a user. There are 5 neighbors.
1. **A rare record is safe however far it is from its neighbors.** Good at 0, 1, … 999, and faulty at 1010, 1011, 1012, 1013, 1014 and 9999999, with a unit of 1. The last is safe, and a parent of 166 of 1,000 new rows, which go up to 9961081. So a unit doesn't make a wild number harmless in a rare record, though README.md offers it in place of replacing the number. Mending bug 1 won't change this.
2. **Five common records can isolate any number of rare ones.** 500 faulty at 8 and 500 at 9, and 15,000 good at 0, 1 and 2: all 1,000 are safe. Add five good at 8 and five at 9, and all 1,000 are isolated and the class is refused, though 99% of the records there are faulty. Counts and other numbers in steps are like this.
3. **A category that tells the classes apart perfectly can get the least suggested weight.** 50 faulty parts come evenly from ten suppliers, and 5,000 good ones from ten others. The supplier gets 0.01, as a constant would, since only one value is looked at at a time. README.md's warnings don't mention this.
4. **With very few rare records, noise gets large suggested weights.** With 3 faulty among 5,000, eight numbers of pure noise got from 0.13 to 0.76.
5. **A target that's far too large isn't refused.** With two records and a target of 10^12, the call had taken 3 GB after 3 s, when I stopped it.
6. **A misspelled label with a target of 0 does nothing, and nothing says so.** A target of 0 for "Good" leaves all 1,000 "good" records.
