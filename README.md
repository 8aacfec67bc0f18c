# rebalance
A Stet package that evens out lopsided labeled data. It classes each rare record as safe, borderline or isolated, draws new records between rare neighbors, and thins the common classes, concentrating on the borders between them. Each invented row comes with its parents and blend.

## Using it
Add this folder to your project with `stet add PATH/TO/THIS/FOLDER data/rebalance`. Then:

```stet
import data/rebalance { Record }

fn part(label: Str, width: F64, metal: Str) -> Record {
  Record { label, numbers: [width], categories: [metal] }
}

fn main() {
  var parts = [20.6, 20.7, 20.9].map(width => part("faulty", width, "steel"))
  for i in 0..50 { parts.push(part("good", 20.0 + F64(i) / 100.0, "steel")) }
  parts.push(Record { ..part("faulty", 20.8, "brass"), is_test: true })

  dataset = rebalance.to_targets(parts, Map.of_pairs([("faulty", 10), ("good", 10)]))

  Console.print("{dataset.rows.size} rows to train on, and {dataset.test.size} to test on")
  for row in dataset.rows {
    :invented(from) = row.origin else continue
    Console.print("{row.record.numbers} is {from.blend} of the way from {from.first} to {from.second}")
  }
}
```

demo/main.stet has fifty faulty parts among fifty thousand good ones. Its classifier catches 31 of 100 faulty parts before rebalancing and 89 after, at the cost of rejecting 2 of 100 good ones. Build it with `stet build demo/main.stet -o tmp/demo`, and run `tmp/demo`.

| Call | What it returns |
|-|-|
| `to_targets(records, targets, options)` | A `Dataset`: the training `rows`, the untouched `test` records, and each rare record's kind and neighbors in `neighborhoods` |
| `classify(records, label, options)` | Just the kinds and neighbors of one class, to look at before you choose targets or after a refusal |

A target counts training rows, and a class without one stays as it is. The options may be left out, and are `Options { neighbors: 5, seed: 0 }`. Parents and neighbors are positions in your input. Kept rows come first, in their input order, so shuffle the rows if your trainer needs that.

There are two failures, and each prints as a sentence:
- `BadRecord` names a training record that has a NaN or an infinity, or more or fewer features than the first. Fill in missing values beforehand.
- `NoParents` names a class that has to grow and can't, with the reason and its counts of training, isolated and test records. If too many are isolated, a larger `neighbors` may help.

## How it works
- **Distance.** Numbers are measured in their feature's standard deviations, and a different category counts as one standard deviation.
- **Kinds.** A rare record is *safe* if more than half of its nearest neighbors are of its class, *isolated* if none is, and otherwise *borderline*.
- **Drawing.** A pair is suitable if the two are training records of one class, neither is isolated, and the second is among the first's neighbors. A borderline record is the first parent three times as often as a safe one. The new row's numbers are `blend` of the way from the first parent's to the second's, and its categories are all the nearer parent's.
- **Thinning.** The first records to go are those that the most safe or borderline records of other classes have as a neighbor. The rest are thinned at random.

Each rare record is compared with every training record, on all cores. With 24 features and four cores, 50 among 50,000 take 0.1 s, 5,000 among 50,000 take 1 s, and 1,000 among a million take 16 s. Everything is held in memory.

## What's proved
For every call of `to_targets` that returns a dataset:
- Each class has exactly its target count.
- An invented row has two different parents of its own class. Each of its numbers lies between theirs, even after rounding, and its categories are those of one of them.
- No parent is marked for testing, or is isolated by the neighbors that were found for it.
- Every other row is an unchanged training record. None is repeated, and none is dropped unless its class is above its target.
- The test records come back unchanged and in order.

A call is refused only for a bad training record, or for a class that has to grow and has no suitable pair among the neighbors that were found. In both calls, each kind is the one that the record's listed neighbors give it.

## What's only tested
- Finding the nearest neighbors, which is compared with a plain version.
- That the reported blend is the one that was used.
- That test records have no effect on the training rows, and that a seed repeats its dataset.
- That drawing and thinning concentrate on the border.
- The reasons, counts and positions in a failure.
- That no call panics. Some indexes and sums are checked at run time.
