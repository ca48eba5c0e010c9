// A store of thousands keeps its newest keys unsorted for a while. Every call has to see them.

import rangegc { Reason, Reference, Summary }
import ./helpers { Model, keys_between, keys_of }

// Its last three keys are unsorted, since it hasn't been collected.
fn large_model() -> Model {
  var model = Model.new()
  for key in 0..500_000 by 10 { model.put(key, "") }
  model.put(15, "", [Reference.between(1001, 1009)])
  model.put(1007, "", [Reference.to(2000)])
  model.put(1003, "", [Reference.between(1995, 2005)])
  model.add_root("Q1", [Reference.between(11, 19)])
  model
}

test "reasons and reads follow the removal of an unsorted key" {
  var model = large_model()
  expect model.why_kept(2000) == Reason { root: "Q1", chain: [15, 1003] }
  expect keys_between(model, 1000, 1010) == [1000, 1003, 1007, 1010]

  model.remove(1003)
  expect model.why_kept(2000) == Reason { root: "Q1", chain: [15, 1007] }
  expect keys_between(model, 1000, 1010) == [1000, 1007, 1010]
  expect model.why_kept(2005) is none
}

test "collecting a copy leaves the original with all its keys, sorted or not" {
  model = large_model()
  var other = copy model
  expect other.collect() == Summary { kept: 4, freed: 49_999, scanned: 4 }
  expect keys_of(other) == [15, 1003, 1007, 2000]
  expect model.count() == 50_003
  expect keys_between(model, 0, 20) == [0, 10, 15, 20]
}

test "an unsorted key outside a span keeps what it holds inside" {
  var model = large_model()
  model.remove_root("Q1")
  collected = model.collect_within(Reference.between(1000, 2000))
  expect collected.objects.map(pair => pair.0) == List.filled_by(100, n => 1000 + n * 10)
  expect collected.summary.kept == 49_903
  expect keys_between(model, 1000, 2000) == [1003, 1007, 2000]
}
