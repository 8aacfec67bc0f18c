// Sorts the training records into classes, and says which of those are rare.

import ./records { Record, are_training, training_of }

// The positions of each label's training records.
pub type Classes = Map<Text, List<Size>>

// How many training rows each class should end with.
pub type Targets = Map<Text, Size>

pub spec fn training_count(records: [Record], label: Str) -> Int {
  records.count(record => not record.is_test and record.label == label)
}

// Whether `members` has the position of each of the label's training records, once.
pub spec fn is_class(records: [Record], label: Str, members: [Size]) -> Bool {
  members.size == training_count(records, label)
    and members.all_distinct(at => at)
    and every at in members {
      at < records.size and records[at].label == label and not records[at].is_test
    }
}

pub spec fn are_classes(records: [Record], targets: Targets, classes: Classes) -> Bool {
  (every label, members in classes { is_class(records, label, members) }) and every label: Text {
    classes.has(label) or (training_count(records, label) == 0 and not targets.has(label))
  }
}

// A label that has a target but no training records gets an empty class.
pub fn group(records: [read Record], targets: Targets) -> Classes {
  proved require are_training(records)

  claim are_classes(records, targets, result)

  var classes = Map<Text, List<Size>>()
  for at, record in records {
    invariant every label, members in classes { is_class(records[..at], label, members) }
    invariant every label: Text {
      classes.has(label) or training_count(records[..at], label) == 0
    }

    classes.get_or_insert(record.label, []).push(at)
  }

  for label, _ in targets {
    if not classes.has(label) { classes[label] = [] }
  }

  classes
}

// A class is rare if it has to grow, or if it stays at its size and is smaller than one that has to
// be thinned.
pub spec fn is_rare(records: [Record], targets: Targets, label: Str) -> Bool {
  size = training_count(records, label)
  wanted = if targets.get(label) is some(target) { target } else { size }
  wanted > size
    or (wanted == size and any other, target in targets {
      target < training_count(records, other) and size < training_count(records, other)
    })
}

// Only rare records' neighbors are searched for, which is what keeps a huge common class cheap.
pub fn rare_labels(classes: Classes, targets: Targets) -> Set<Text> {
  claim every label, members in classes {
    result.has(label) == is_rare_among(classes, targets, label, members.size)
  }

  var largest_thinned = 0
  for label, members in classes {
    invariant every done, group in classes {
      if not _rest.has(done) and targets.get(done) is some(target) and target < group.size {
        group.size <= largest_thinned
      }
    }

    invariant largest_thinned == 0 or any done, group in classes {
      targets.get(done) is some(target) and target < group.size and group.size == largest_thinned
    }

    if targets.get(label) is some(target) and target < members.size {
      largest_thinned = max(largest_thinned, members.size)
    }
  }

  var rare = Set<Text>()
  for label, members in classes {
    invariant every done, group in classes {
      rare.has(done) == (not _rest.has(done) and is_rare_among(classes, targets, done, group.size))
    }

    target = targets.get(label) else members.size
    stays = target == members.size
    if target > members.size or (stays and members.size < largest_thinned) { rare.add(label) }
  }

  rare
}

pub spec fn is_rare_among(classes: Classes, targets: Targets, label: Str, size: Int) -> Bool {
  wanted = if targets.get(label) is some(target) { target } else { size }
  wanted > size
    or (wanted == size and any other, larger in classes {
      targets.get(other) is some(target) and target < larger.size and size < larger.size
    })
}

// The classes of the training records show which of the input's are rare.
pub proof fn show_the_rare(records: [Record], targets: Targets, classes: Classes) {
  require are_classes(training_of(records), targets, classes)

  claim every label, members in classes {
    is_rare_among(classes, targets, label, members.size) == is_rare(records, targets, label)
  }

  prove every label, _ in targets { classes.has(label) }
}
