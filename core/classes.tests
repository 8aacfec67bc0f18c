import ./samples { held_out, line, training_in }

fn parts() -> List<Record> {
  line("faulty", [0.0])
    + held_out(line("faulty", [0.0]))
    + line("worn", [1.0, 2.0])
    + line("good", [3.0, 4.0, 5.0])
}

test "a class has its training records, and a target's label always has a class" {
  expect group(training_in(parts()), Map.of_pairs([("lost", 1)]))
      .entry_list()
      .map(entry => (entry.key, entry.value))
    == [("faulty", [0]), ("worn", [1, 2]), ("good", [3, 4, 5]), ("lost", [])]
}

fn rare_for(pairs: [(Text, Size)]) -> List<Text> {
  targets = Map.of_pairs(pairs)
  rare_labels(group(training_in(parts()), targets), targets).keys()
}

test "a class is rare if it grows, or stays and is smaller than one that's thinned" {
  expect rare_for([]).is_empty()
  expect rare_for([("faulty", 1), ("good", 3)]).is_empty()
  expect rare_for([("good", 4)]) == ["good"]
  expect rare_for([("worn", 1)]) == ["faulty"]
  expect rare_for([("worn", 2), ("good", 1)]) == ["faulty", "worn"]
  expect rare_for([("worn", 1), ("good", 1)]) == ["faulty"]
  expect rare_for([("faulty", 0), ("worn", 1), ("good", 1)]).is_empty()
}
