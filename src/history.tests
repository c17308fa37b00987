import ./repeats { count_different }
import ./samples { one_fold_request }
import ./shortages { TooFewQuestions }

fn history_of(sizes: [Count]) -> History {
  var history = History.new()
  for size in sizes { history.add_sitting(one_fold_request(size), 1, "Test", none) }
  history
}

test "sittings share no question, even with one seed, until there are none left" {
  history = history_of([10, 20, 5])
  expect count_different(history.records.flat_map(record => copy record.recipes)) == 35
}

test "just the recent sittings are avoided, and a refusal changes nothing" {
  (recent, expected) = each((1, 30), (2, 10), (3, 0), (4, 0), (Int.max_value(), 0))
  before = history_of([10, 20, 5])
  var history = copy before
  expect history.add_sitting(
    one_fold_request(expected + 1),
    2,
    "Test",
    recent,
  ) fails TooFewQuestions { fold_count: 1, available: 35, left: expected, is_for_example: false }

  expect history == before
}

test "older questions can come back, and their sittings are kept" {
  before = history_of([10, 20, 5])
  var history = copy before
  history.add_sitting(one_fold_request(30), 2, "Test", 1)
  expect history.records[..3] == before.records
  expect count_different(history.records[2].recipes + history.records[3].recipes) == 35
}

test "an example is used up with its sitting, and comes back with it" {
  var history = History.new()
  history.add_sitting(Request { ..one_fold_request(10), has_example: true }, 1, "Test", none)
  expect history.add_sitting(one_fold_request(25), 1, "Test", none) fails TooFewQuestions {
    left: 24,
    ..,
  }

  history.add_sitting(Request { ..one_fold_request(23), has_example: true }, 1, "Test", none)
  expect count_different(history.records[0].recipes + history.records[1].recipes) == 35
  history.add_sitting(one_fold_request(11), 1, "Test", 1)
  expect count_different(history.records[1].recipes + history.records[2].recipes) == 35
}

test "a record has the sitting's paper and key" {
  expect history_of([2]).records[0].pages
    == Bundle.of(Sitting.compose(one_fold_request(2), 1), "Test")
}

test "a history reads back, unless it's cut anywhere, changed anywhere or added to" {
  history = history_of([1, 1])
  saved = history.encode()
  expect History.decode(saved) == history
  expect History.decode(saved + [0]) fails Flaw.damaged
  expect History.decode(saved + saved) fails Flaw.damaged
  for at in 0..saved.size {
    var changed = copy saved
    changed[at] ^= 1 << (at % 8)
    if at < header.size {
      expect History.decode(changed) fails Flaw.not_a_history
      expect History.decode(saved[..at]) fails Flaw.not_a_history
    } else {
      expect History.decode(changed) fails Flaw.damaged
      expect History.decode(saved[..at]) fails Flaw.damaged
    }
  }
}
