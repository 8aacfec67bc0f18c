# rebalance
A Stet package that evens out lopsided labeled data. It classes each rare record as safe, borderline or isolated, draws new records between rare neighbors, and thins the common classes, concentrating on the borders between them. Each invented row comes with its parents and blend.

## Using it
In an empty folder, start a project and add this package to it:

```sh
stet new . tool empty
stet add PATH/TO/THIS/FOLDER data/rebalance
```

Put this program in src/main.stet. It has three faulty parts, fifty good ones and one that's marked for testing, and it asks for ten training rows of each class.

```stet
import data/rebalance { Record }

fn part(label: Str, width: F64, metal: Str) -> Record {
  Record { label, numbers: [width], categories: [metal] }
}

fn main() {
  var parts = [20.6, 20.7, 20.9].map(width => part("faulty", width, "steel"))
  for i in 0..50 { parts.push(part("good", 20.0 + F64(i) / 100.0, "steel")) }
  parts.push(Record { ..part("faulty", 20.8, "brass"), is_test: true })

  dataset = rebalance.to_targets(parts, Map.of_pairs([("faulty", 10), ("good", 10)]))

  Console.print("{dataset.rows.size} rows to train on, and {dataset.test.size} to test on")
  for row in dataset.rows {
    :invented(from) = row.origin else continue
    Console.print("{row.record.numbers} is {from.blend} of the way from {from.first} to {from.second}")
  }
}
```

Then `stet run src/main.stet` prints the seven new faulty rows. Each line has a row's width, its blend, and its parents' positions in `parts`.

```text
20 rows to train on, and 1 to test on
[20.624342596187912] is 0.9188580127069649 of the way from 2 to 0
[20.886553621797315] is 0.06723189101342542 of the way from 2 to 1
[20.665483316765453] is 0.6548331676545119 of the way from 0 to 1
[20.67036347536709] is 0.2963652463291121 of the way from 1 to 0
[20.737737267279307] is 0.18868633639653964 of the way from 1 to 2
[20.605779835581494] is 0.0577983558149211 of the way from 0 to 1
[20.649367185577937] is 0.49367185577934036 of the way from 0 to 1
```

demo/main.stet has fifty faulty parts among fifty thousand good ones. Its classifier catches 31 of 100 faulty parts before rebalancing and 89 after, at the cost of rejecting 2 of 100 good ones. Build it with `stet build demo/main.stet -o tmp/demo`, and run `tmp/demo`.

| Call | What it returns |
|-|-|
| `to_targets(records, targets, options)` | A `Dataset`: the training `rows`, the untouched `test` records, and each rare record's kind and neighbors in `neighborhoods` |
| `classify(records, label, options)` | Just the kinds and neighbors of one class, to look at before you choose targets or after a refusal |
| `suggest_weights(records, label)` | A weight for every feature, by how well it tells that class from the others |

A target counts training rows, and a class without one stays as it is. The options may be left out, and are `Options { neighbors: 5, seed: 0 }` with no weights, units or steps. Parents and neighbors are positions in your input. Kept rows come first, in their input order, so shuffle the rows if your trainer needs that.

There are four failures, and each prints as a sentence. If several apply, you get the first:
- `BadRecord` names a training record that has a NaN or an infinity, or more or fewer features than the first. Fill in missing values beforehand.
- `BadDescription` names the earliest feature, numbers before categories, whose weight, unit or step can't be used, and the reason. Either that isn't allowed, or the training records have no such feature, or a number of weight above 0 has a training value that's more than 1e100 of its units from 0.
- `NoParents` names a class that has to grow and can't, with the reason and its counts of training, isolated and test records. If too many are isolated, a larger `neighbors` may help, and so may weights.
- `EmptyGroup` says that no weights can be suggested, since the label has no training records or there are no others.

A repeated row is no evidence that a record has company. So data with few distinct values, such as categories alone, is refused more often than other data, and a class whose records are all the same can't grow at all.

## Saying how much each feature counts
By default every feature counts alike, so those that tell nothing can drown the rest. The options can describe any of them, by position among the numbers or among the categories, counting from 0.
- A feature's **weight** is 0, or from 0.001 to 1,000. The default is 1.
- A number's **unit**, such as a tolerance, is finite and above 0. The default is its standard deviation.

```stet
var weights = rebalance.suggest_weights(parts, "faulty")
weights[:category(0)] = 0.0  // The metal is only carried along.
options = rebalance.Options { weights, units: Map.of_pairs([(0, 0.1)]) }  // Widths count by the 0.1 mm.
dataset = rebalance.to_targets(parts, Map.of_pairs([("faulty", 10), ("good", 10)]), options)
```

To choose the weights yourself, write `weights: Map.of_pairs([(:number(0), 2.0), (:category(0), 0.5)])`.

A feature of weight 0 decides nothing, which suits a serial number. New rows still blend it or take it from the nearer parent, and a NaN or an infinity in it still makes a bad record.

`suggest_weights` compares the label's training records with all the other training records, counting copies like any record. A number's *separation* is the largest difference, either way, between the shares of the two groups that lie in any one range of values, ends included. A category's is the largest such difference for any one of its values. The weight is the exact square of the separation, rounded down to a hundredth, but at least 0.01. In test/idle_numbers.stet, 50 faulty parts among 50,000 have two telling numbers and twenty idle ones. The suggested weights take the isolated parts from 44 to 9.

Look over a suggestion before you use it:
- It looks at one feature at a time, so it misses features that only tell the classes apart together.
- It favors a feature that gives the label away, such as the row number of a sorted file. Give that a weight of 0.

## Counting in whole steps
Some numbers only come in steps, such as a count of scratches or a width from a gauge. Give such a number a **step**, by its position, and new rows have it rounded to the nearest multiple. A step is finite and above 0, and works with any unit or weight. By default a number has none.

```stet
options = rebalance.Options { steps: Map.of_pairs([(0, 0.1)]) }  // The gauge reads to 0.1 mm.
dataset = rebalance.to_targets(parts, Map.of_pairs([("faulty", 10), ("good", 10)]), options)
```

Each new faulty part above is now 20.6, 20.7, 20.8 or 20.9 wide, exactly as you'd type it.
- Multiples count from 0, both ways, and zero is never -0. A number that's exactly halfway goes toward the second parent.
- A step that's too fine for a float of the number's size to show leaves it as it is.
- A new number always lies between its parents'. So if your records aren't in whole steps themselves, it's the nearest multiple between them. If there's none, it's the nearer parent's number, which isn't a multiple.
- That holds even for a record that's only a hair off its step, so round such records first. `202 * 0.1` is 20.200000000000003, and with a step of 0.1, every new row between that and 20.3 is 20.3.
- A new row may equal a record or another new row. It's still invented, has the blend that was drawn, and counts toward the target.
- Your own records are never rounded. `classify` checks the steps, and otherwise ignores them.

## How it works
- **Rare classes.** A class is rare if it has to grow, or if it stays at its size and is smaller than one that has to be thinned. So a class that's thinned is never rare. `classify` classes whichever label it's given.
- **Distance.** A number's gap is its difference, over its unit, times its weight. A category's gap is its weight if it differs, and otherwise 0. Records are ordered by the sum of the squares of their gaps, as exact arithmetic gives it, however huge or tiny a number is. Numbers, weights and units count as the floats that they are, so distances that are equal as you typed them needn't tie: 20.2 is nearer to 20.1 than to 20.3.
- **Wild numbers.** One wild number, such as 9999999 for "missing", inflates its feature's deviation until the feature hardly counts, so replace those beforehand or give the feature a unit. A unit doesn't keep a rare record with a wild number from being a parent, though. If its nearest records are of its class, it's safe however far away they are, and new rows are drawn all the way to it.
- **Neighbors.** A record's neighbors are the nearest training records that aren't its copies, or all of those if there are too few. An exact tie goes to its own class, and then to the earlier record. Two records are *copies* if their labels and all their features of weight above 0 are equal. 0 and -0 are equal, and numbers that differ by however little are not. In all else, copies are ordinary records: they're kept, they count toward targets, deviations and a refusal's counts, and several may be another record's neighbors.
- **Kinds.** A rare record is *safe* if more than half of its neighbors are of its class, *isolated* if none is, and otherwise *borderline*.
- **Drawing.** A pair is suitable if the two are training records of one class, neither is isolated, and the second is among the first's neighbors. A borderline record is the first parent three times as often as a safe one. The new row's numbers are `blend` of the way from the first parent's to the second's, and then rounded to any steps. Its categories are all the nearer parent's.
- **Thinning.** The first records to go are those that the most safe or borderline records of the rare classes have as a neighbor. The rest are thinned at random, as all are if no class is rare.

Each rare record is compared with every training record, in parallel. With 24 features and four cores, 50 among 50,000 take 0.1 s, 5,000 among 50,000 take under 1 s, and 1,000 among a million take 6 s. The order of the records makes no difference, and weights and units cost no time. Asking for hundreds of neighbors can double or triple the time. One record full of wild numbers can double it too. On data that's nearly all zeros, which is otherwise very quick, such a record can make a call five times as long. A step on each of 20 numbers adds half a second for a million new rows. Suggesting weights for a million records with 22 numbers takes under a second. Thinning two common classes takes no longer than thinning one of their total size. But if the smaller stays at its size it's rare, and with about 100,000 in each, the call takes up to a minute. Everything is held in memory, where a row of 24 features takes about 550 bytes. While neighbors are searched for, each training record takes about 650 more.

## What's proved
All of this holds with any weights, units and steps.

For every call of `to_targets` that returns a dataset:
- Each class has exactly its target count.
- An invented row has a suitable pair of parents: two records of its own class that aren't copies, neither isolated nor marked for testing, the second of which is among the first's neighbors.
- Its blend is at least 0 and less than 1. Its categories, and its numbers that have no step, are just what its parents and that blend give.
- Each of its numbers lies between its parents', with or without a step.
- A number with a step is blended and then rounded. That this gives a multiple of the step, and the nearest one, is only tested.
- Every other row is an unchanged training record, and those come first, in their input order. None is repeated, and none is dropped unless its class is above its target.
- The training records of the rare classes have a neighborhood, and no others do. A class that loses rows has none.
- The test records come back unchanged and in order.

Test records affect nothing that's drawn or thinned. Add, remove, move or change them, and you get the same rows, parents and blends, though the positions may shift. A call that was refused is still refused, and any class or feature that it names is the same. Repeating a call also repeats its rows.

If a call succeeds both with its steps and with none, the kinds, neighbors, kept records, parents and blends are the same. The two differ only in those numbers of the invented rows that have a step.

In `to_targets` and `classify`:
- A record's neighbors are other training records that aren't its copies. None is listed twice, and there are as many as you asked for, or all that there are.
- If the search's arithmetic is exact, they're the nearest, nearest first. In a tie, its own class comes first, and then the earlier record. That the arithmetic is exact is only tested, and no other proof takes it as given.
- A record's kind is the one that its neighbors give it, so its copies never keep it from being isolated.
- Whatever the features of weight 0 hold, two calls that both succeed give the same kinds and neighbors.
- A call is refused if a training record is bad, or else if a weight, unit or step can't be used. `to_targets` is also refused if a class has to grow and has no suitable pair of parents. Nothing else is refused.
- A refusal is true. `BadRecord` names the earliest bad record and a flaw that it has, `BadDescription` names the earliest wrongly described feature and a reason that holds, and `NoParents` has the class's counts and the reason that they give.
- Every call ends, and none panics, unless memory runs out.

In `suggest_weights`:
- Test records affect no suggested weight.
- Each feature gets a weight from 0.01 to 1, and the other calls accept those weights for the same records.
- It's refused just for a bad training record or an empty group, and the refusal is true. Every call ends, and none panics, unless memory runs out.

The claims are at the top of the three functions in rebalance.stet, and in proved.stet. core/nearness.stet says what "nearest" means, in whole numbers of any size, and core/features.stet what copies are and which descriptions can be used. core/blend.stet says what a blend and a step give.

### Where the proofs stop
- The prover can't relate floats to exact numbers. So the proof of the neighbors' order takes two things as given: that core/metric.stet compares two distances as exact arithmetic would, and that core/sieve.stet never rules out a record that comes before the one to beat. A slip in either could give a wrong neighbor, and so a wrong kind or refusal, with every proof intact.
- A new number stays between its parents' because that's checked on every call. A blend that strays is moved back to the parent that it passed. A rounded number that strays gives way to the one on the blend's other side, or else to the nearer parent's number. So the proofs would hold even if the rounding to steps were wrong.
- A blended number, before any step, is proved to be within 1e-8 of `a + (b - a) * blend` only if its parents' numbers are between -1e6 and 1e6.
- Nothing is proved about time or memory, and a huge target can exhaust memory.
- The proofs assume that Stet's libraries do as they claim.

## What's only tested
- That drawing and thinning concentrate on the border: each record's share of the new rows, and which records are thinned first.
- That thinning goes only by the rare records' neighborhoods and by chance, and so that nothing is thinned for crowding a class that's itself thinned.
- That a feature of weight 0 decides no kept record, parent, blend or refusal.
- That a suggested weight is the square of the separation, which is compared with a plain version that tries every range.
- That with nothing described, or only weights of 1, each seed gives the dataset that it gave before there were weights, unless that had a wrong neighbor.
- That the multiples found for a step are the nearest on each side, with a tie going toward the second parent. Both are compared with exact arithmetic, for steps and numbers of every size. Also that they're as you'd type them and never -0, and that too fine a step changes nothing.
- That an allowed step changes no refusal, and that with no steps each seed gives the dataset that it gave before there were steps, unless that had a wrong neighbor.
- That chance is spread evenly, over first parents, partners, blends and the records that are thinned, and that another seed gives another dataset.
- That the search's arithmetic is exact. Its comparisons and its neighbors are checked against a plain version in whole numbers, on drawn records with numbers of every size, wild ones and many ties.
- That records in any order take at most twice as long as shuffled, and that one wild record at most triples the time, for the sorts of data in bench/even_times.stet.
- That blends of huge and tiny numbers are as accurate as others, and that no distance is a NaN or an infinity.
- Which class is named when several lack parents, which reason is given when a description has several, and the wording of the failures.
