# rebalance
With fifty faulty parts among fifty thousand good ones, a classifier learns to call everything good. This Stet package evens out such lopsided data before you train on it. You give it labeled records and say how many of each class you want. It draws new records between rare neighbors and thins the common classes, concentrating on the borders between them. Each invented row comes with its two parents, and its *blend*, which is how far it lies from the first to the second.

## A first run
In an empty folder, start a project and add this package to it:

```sh
stet new . tool empty
stet add PATH/TO/THIS/FOLDER data/rebalance
```

Put this program in src/main.stet. It has three faulty parts, fifty good ones and one that's marked for testing, and it asks for ten training rows of each class.

```stet
import data/rebalance { Record }

fn part(label: Str, width: F64, metal: Str) -> Record {
  Record { label, numbers: [width], categories: [metal] }
}

fn main() {
  var parts = [20.6, 20.7, 20.9].map(width => part("faulty", width, "steel"))
  for i in 0..50 { parts.push(part("good", 20.0 + F64(i) / 100.0, "steel")) }
  parts.push(Record { ..part("faulty", 20.8, "brass"), is_test: true })

  dataset = rebalance.to_targets(parts, Map.of_pairs([("faulty", 10), ("good", 10)]))

  Console.print("{dataset.rows.size} rows to train on, and {dataset.test.size} to test on")
  for row in dataset.rows {
    :invented(from) = row.origin else continue
    Console.print("{row.record.numbers} is {from.blend} of the way from {from.first} to {from.second}")
  }
}
```

Then `stet run src/main.stet` prints the seven new faulty rows. Each line has a row's width, its blend, and its parents' positions in `parts`.

```text
20 rows to train on, and 1 to test on
[20.624342596187912] is 0.9188580127069649 of the way from 2 to 0
[20.886553621797315] is 0.06723189101342542 of the way from 2 to 1
[20.665483316765453] is 0.6548331676545119 of the way from 0 to 1
[20.67036347536709] is 0.2963652463291121 of the way from 1 to 0
[20.737737267279307] is 0.18868633639653964 of the way from 1 to 2
[20.605779835581494] is 0.0577983558149211 of the way from 0 to 1
[20.649367185577937] is 0.49367185577934036 of the way from 0 to 1
```

For a larger example, demo/main.stet rebalances fifty among fifty thousand. Its classifier catches 31 of 100 faulty parts before rebalancing and 89 after, at the cost of rejecting 2 of 100 good ones. Build it with `stet build demo/main.stet -o tmp/demo`, and run `tmp/demo`.

## The calls
- `to_targets(records, targets, options)` does the main job. It returns the training `rows`, the untouched `test` records, and each rare record's kind and neighbors in `neighborhoods`. A target counts training rows, and a class without one stays as it is. Parents and neighbors are given as positions in your input.
- `classify(records, label, options)` returns just the kinds and neighbors of one class. Look at them before you choose targets, or after a refusal.
- `suggest_weights(records, label)` returns a weight for every feature, by how well it tells that class from the others.

There are four failures, and each prints as a sentence. If several apply, you get the first.
- `BadRecord` names a training record that has a NaN or an infinity, or more or fewer features than the first. Fill in missing values beforehand.
- `BadDescription` names a feature whose weight, unit or step can't be used, and says why.
- `NoParents` names a class that has to grow and can't, and says why. If too many of its records are isolated, more neighbors may help, and so may weights.
- `EmptyGroup` says that no weights can be suggested, since the label has no training records or there are no others.

## How it works
1. **It finds the rare classes.** A class is *rare* if it has to grow, or if it stays at its size and is smaller than one that has to be thinned.
2. **It finds each rare record's neighbors.** They're the nearest training records that aren't its *copies*, which are those with its label and its values in every feature that has a weight above 0. A distance adds up the squares of the gaps between two records' features. A number's gap is its difference, over its unit, times its weight. A category's gap is its weight if it differs.
3. **It gives each rare record a kind.** A record is *safe* if more than half of its neighbors are of its class, *isolated* if none is, and otherwise *borderline*.
4. **It draws new rows.** Two training records of one class are a *suitable pair* of parents if neither is isolated and the second is among the first's neighbors. A borderline record is the first parent three times as often as a safe one. The new row's numbers lie between its parents', and its categories are all the nearer parent's.
5. **It thins the common classes.** The first records to go are those that the most safe or borderline rare records have as a neighbor. The rest are thinned at random.

NOTES.md has the finer rules, such as how ties are broken.

## The options
You can leave out any of the options, or all of them. A feature is named by its position among the numbers or among the categories, counting from 0.
- `neighbors` is how many neighbors decide a record's kind. The default is 5.
- `seed` decides all that's left to chance, so the same call always gives the same dataset. The default is 0.
- `weights` say how much each feature counts, so that those that tell nothing don't drown the rest. A weight is 0, or from 0.001 to 1,000, and the default is 1. A feature of weight 0 decides nothing, which suits a serial number.
- `units` say what each number is measured in, such as a tolerance. A unit is finite and above 0, and the default is the number's standard deviation.
- `steps` are for numbers that only come in steps, such as a count of scratches. New rows have such a number rounded to the nearest multiple. A step is finite and above 0, and by default a number has none.

With these options, each new faulty part in the example is 20.6, 20.7, 20.8 or 20.9 wide:

```stet
options = rebalance.Options {
  weights: Map.of_pairs([(:number(0), 2.0), (:category(0), 0.0)]),  // The metal doesn't count.
  units: Map.of_pairs([(0, 0.1)]),                                  // Widths count by the 0.1 mm.
  steps: Map.of_pairs([(0, 0.1)]),                                  // The gauge reads to 0.1 mm.
}

dataset = rebalance.to_targets(parts, Map.of_pairs([("faulty", 10), ("good", 10)]), options)
```

To have the weights chosen for you, write `weights: rebalance.suggest_weights(parts, "faulty")`. In test/idle_numbers.stet, where twenty of 22 numbers tell nothing, that takes the isolated parts from 44 of 50 to 9.

## Warnings
- **The rows aren't shuffled.** Kept rows come first, in their input order, so shuffle the rows if your trainer needs that.
- **Data with few distinct values is refused more often,** since a repeated row is no evidence that a record has company. Categories alone are like that. A class whose records are all the same can't grow at all.
- **One wild number can switch its feature off.** A value such as 9999999 for "missing" inflates the deviation until the feature hardly counts. Replace such values beforehand, or give the feature a unit.
- **A unit doesn't keep a rare record with a wild number from being a parent.** If its nearest records are of its class, it's safe however far away they are, and new rows are drawn all the way to it.
- **Distances that are equal as you typed them needn't tie.** Numbers, weights and units count as the floats that they are, so 20.2 is nearer to 20.1 than to 20.3.
- **Round your records to their steps first.** A new number always lies between its parents', even if one is only a hair off its step. `202 * 0.1` is 20.200000000000003, so with a step of 0.1, every new row between that and 20.3 is 20.3. If no multiple lies between them, it's the nearer parent's number, which isn't a multiple.
- **Look over suggested weights before you use them.** Each feature is judged alone, so those that only tell the classes apart together are missed. One that gives the label away, such as the row number of a sorted file, is favored, so give that a weight of 0.

## Time and memory
Each rare record is compared with every training record, in parallel. These times are for 24 features and four cores.

| Rare records | Among | Time |
|-|-|-|
| 50 | 50,000 | 0.1 s |
| 5,000 | 50,000 | under 1 s |
| 1,000 | 1,000,000 | 6 s |

- A large class is rare too if it stays at its size while a larger one is thinned. With about 100,000 records in each, the call then takes up to a minute.
- Asking for hundreds of neighbors can double or triple the time.
- One record full of wild numbers can double the time. On data that's nearly all zeros, it can make a call five times as long.
- Everything is held in memory, so a huge target can exhaust it. A row of 24 features takes about 550 bytes, and each training record about 650 more during the search for neighbors.

## What's proved
Stet's prover has checked these for every input, with any weights, units and steps.

Whenever `to_targets` returns a dataset:
- Each class has exactly its target count.
- An invented row has a suitable pair of parents of its own class. They aren't copies, and neither is isolated or marked for testing.
- Each of its numbers lies between its parents', with or without a step.
- Its blend is at least 0 and less than 1. Its categories, and its numbers that have no step, are just what its parents and that blend give. A number with a step is blended and then rounded, but that this gives the nearest multiple is only tested.
- Every other row is an unchanged training record, and those come first, in their input order. None is repeated, and none is dropped unless its class is above its target.
- The training records of the rare classes have a kind and neighbors, and no others do. A class that loses rows has none.
- The test records come back unchanged and in order.

In both `to_targets` and `classify`:
- A record's neighbors are other training records that aren't its copies. None is listed twice, and there are as many as you asked for, or all that there are.
- **That they're the nearest, and in order, is proved only if the search's arithmetic is exact, and that is only tested.** The order includes ties, where a record's own class comes first, and then the earlier record. No other proof takes the arithmetic as given.
- A record's kind is the one that its neighbors give it, so its copies never keep it from being isolated.
- A call is refused if a training record is bad, or else if a weight, unit or step can't be used. `to_targets` is also refused if a class has to grow and has no suitable pair. Nothing else is refused.
- A refusal is true. It names the earliest bad record or wrongly described feature, with a reason that holds, or it gives a class's true counts and the reason that follows from them.

Between two calls:
- Test records affect nothing that's drawn, thinned or suggested. If you add, remove, move or change them, you get the same rows, parents, blends and weights, though the positions may shift. A call of `to_targets` that was refused is still refused, and any class or feature that it names is the same. Repeating a call also repeats its rows.
- If a call succeeds both with its steps and with none, the two results differ only in those numbers of the invented rows that have a step.
- Whatever the features of weight 0 hold, two calls that both succeed give the same kinds and neighbors.

`suggest_weights` gives each feature a weight from 0.01 to 1, and the other calls accept those weights for the same records. It's refused just for a bad training record or an empty group, and the refusal is true.

Every call of the three ends, and none panics, unless memory runs out.

The claims are at the top of the three functions in rebalance.stet, and in proved.stet. core/nearness.stet says what "nearest" means, core/features.stet says what copies are and which descriptions can be used, and core/blend.stet says what a blend and a step give.

### Where the proofs stop
- The prover can't relate floats to exact numbers. So the proof of the neighbors' order takes as given that core/comparisons.stet compares two distances as exact arithmetic would, and that core/sieve.stet never rules out a record that comes before the one to beat. A slip in those, or in the arithmetic that they use, could give a wrong neighbor, and so a wrong kind or refusal, with every proof intact.
- A new number stays between its parents' because that's checked on every call, and one that strays is moved back. So the proofs would hold even if the rounding to steps were wrong.
- A blended number, before any step, is proved to be within 1e-8 of `a + (b - a) * blend` only if its parents' numbers are between -1e6 and 1e6.
- Nothing is proved about time or memory.
- The proofs assume that Stet's libraries do as they claim.

## What's only tested
- The search's arithmetic is exact. Its comparisons and its neighbors are checked against a plain version in whole numbers, on numbers of every size, with wild ones and many ties.
- Drawing and thinning concentrate on the border. The tests check each record's share of the new rows, and which records are thinned first.
- Thinning goes only by the rare records' neighbors and by chance, so nothing is thinned for crowding a class that's itself thinned.
- A feature of weight 0 decides no kept record, parent, blend or refusal, and an allowed step changes no refusal.
- A number with a step gets its nearest multiple, by the rules in NOTES.md. That's compared with exact arithmetic, for steps and numbers of every size.
- Suggested weights are the ones that NOTES.md defines. They're compared with a plain version that tries every range.
- Chance is spread evenly over parents, blends and the records that are thinned, and another seed gives another dataset.
- A seed's dataset stays the same from one version of the package to the next, and with weights of 1. The tests pin it for 200 fixed jobs.
- Blends of huge and tiny numbers are as accurate as others, and no estimate of a distance is a NaN or an infinity.
- Records in any order take at most twice as long as shuffled, and one wild record at most triples the time, for the sorts of data in bench/even_times.stet.
- The failures are worded as they should be, and name the right class or reason when several apply.

To check all of this yourself, run `stet prove --thorough` and then `stet test --thorough --scripts` in this folder.
