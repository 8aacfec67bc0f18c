# Reviews

## 2027-01-08, at efe262b
I called the built package from a program that isn't committed.
- 4,000 random jobs, with ties, copies, test records, huge and tiny numbers, weights, units and steps. Neighbors and suggested weights agreed with exact fractions, the counts and the order of thinning were right, and neither steps nor features of weight 0 decided anything.
- 28 steps against exact fractions, with records from 1 to 2^51 steps from 0, on both sides.
- Times for 5,000 rare records among 50,000, with equal, sorted and wild numbers and 500 neighbors. Also 10,000 classes, 20,000 features, and every record as a neighbor.
- README.md's examples and the demo, which do as it says. I didn't try a target that exhausts memory.

### Bugs
**1. With a step such as 1/1024, large numbers come out beside a multiple, and not on it.**
- Input: times in seconds, from a clock that ticks 1,024 times a second. Faulty at 1000000000 and 1000000001, then good at 1000000100 and 1000000101, with a step of 0.0009765625, 1 neighbor, seed 0 and a target of 1,002 faulty.
- Right answer: every new number is a whole number of ticks. The step divides 1 evenly, so the ticket promises the number that typing it gives. It's 8,192 floats wide here, so it isn't too fine, and a float holds each multiple exactly. The row from record 1 to record 0 with a blend of 0.7329967790569901 should be 1000000000.2666015625, which prints as 1000000000.2666016.
- What happened: that row is 1000000000.2666014, and 453 of the 1,000 new rows aren't multiples. The error is tiny, but no real record has such a value, which is the giveaway that steps are meant to remove.
- It's the same for 93 of 1,000 rows with a step of 1/4096 between 1800000000 and 1800000001, and for 279 with 1/16384 between 120000 and 120001. Near a parent, a row can be a whole step off: with a step of 1/128, one that should equal its parent's 960737240945.1406 was 960737240945.1486. Steps of 1, 0.1, 0.05, 0.001 and 1/32768 were right at every size.

**2. One record that marks its numbers as missing by the largest float makes a call take minutes.**
- Input: 10,000 faulty records with 20 numbers drawn from a normal distribution of mean 1 and deviation 1, then 100,000 good ones of mean 0, and one good record whose 20 numbers are all 1.7976931348623157e308. The target is 20,000 faulty, with the default options.
- Right answer: a dataset in about 3 s, as when that record holds 9999999 or 3.4e38. The record is allowed. README.md advises replacing such numbers, but only because they flatten a feature, and its times don't mention them.
- What happened: it took 210 s on four cores. With 5,000 among 50,000 it took 51 s in place of 0.7 s. It's fast if only one of the record's numbers is wild.

### For the owner to decide
These follow README.md or NOTES.md, but could hurt a user. There is 1 neighbor in the first three.
1. **A record that's a hair off its step skews the new rows.** This adds to the open question in NOTES.md. Faulty at 20.200000000000003, which is `202 * 0.1`, and 20.3, with a step of 0.1: all 1,000 new rows are 20.3, where the ticket's rounding gives 20.2 for half. Readings that were stored as 32-bit floats do the same: between 20.1 and 20.4, only 20.2 and 20.3 turn up. Should a record that close count as on its multiple?
2. **Rounding breaks ties between gauge readings, and can refuse a class.** Faulty at 20.2 and 20.3, then good at 20.1 and 30, with or without a unit of 0.1. As typed, 20.2 has a tie, which its own class should win. But it's isolated, and the class can't grow. With 202, 203, 201 and 300, both are safe.
3. **A number that varies only by rounding counts in full.** Faulty (0, 0.3) and (1, 0.1 + 0.2), then good (10, 0.3) and (11, 0.1 + 0.2): both faulty records are isolated. With 0.3 throughout, both are safe.
4. **One wild number switches its feature off, and nothing says so.** 50 faulty records lie 10 deviations from 50,000 good ones in one of two numbers, and all are safe. Add a good record with 9999999 there, and all 50 are isolated.
5. **A class that's far from all others is refused if its records are all copies.** 50 faulty at 9, and 500 good at 0, 1 and 2, fail as "50 of them isolated". One more faulty at 10 lets the class grow.
