// A program that relies on what's proved of each call. slow/importers.sh releases it from another
// project, after replacing the lines that define `Id` and `id`.

import rangegc {
  Collected, Collector, Object, Reason, Reference, ReversedRange, RootAlreadyOpen, RootNotOpen,
  Summary,
}
import time { Date }

type Id = Date

fn id(n: Int) -> Id { Date.from_day_number(20_089 + n) }

data Entry { cents: Int, note: Text }

type Model = Collector<Id, Entry>

fn new_model() -> Model {
  claim result.count() == 0 and every key: Id { not result.has(key) }

  Model.new()
}

fn range(low: Id, high: Id) -> Reference<Id> fails ReversedRange {
  claim fails == (low > high)
  claim if succeeds {
    every key: Id { result.contains(key) == (low <= key <= high) }
  }

  Reference<Id>.between(low, high)
}

fn store(edit model: Model, key: Id, entry: Entry, references: List<Reference<Id>>) {
  claim model.get(key) is some(object)
    and identical(object.value, entry)
    and identical(object.references, references)
  claim every other: Id {
    other == key or identical(model.get(other), (old model).get(other))
  }

  claim model.count() == (old model).count() + Int(not (old model).has(key))

  model.put(key, entry, references)
}

fn drop(edit model: Model, key: Id) -> Object<Id, Entry>? {
  claim not model.has(key) and identical(result, (old model).get(key))
  claim every other: Id {
    other == key or identical(model.get(other), (old model).get(other))
  }

  model.remove(key)
}

fn first_held(model: Model, reference: Reference<Id>) -> Id? {
  claim if result is some(first) { model.has(first) and reference.contains(first) }
  claim every key: Id {
    if model.has(key) and reference.contains(key) { result is some(first) and first <= key }
  }

  var held = model.held_by(reference)
  (key, _) = try held.next()
  copy key
}

fn open(edit model: Model, name: Text, reference: Reference<Id>) fails RootAlreadyOpen {
  claim fails == (old model).has_root(name)
  claim model.has_root(name) and every key: Id { identical(model.get(key), (old model).get(key)) }

  model.add_root(name, [reference])
}

fn close(edit model: Model, name: Text) -> Bool {
  claim result == (old model).has_root(name) and not model.has_root(name)

  model.remove_root(name)
}

fn would_go(model: Model, closing: [Text]) -> List<Id> fails RootNotOpen {
  claim fails == (model.first_not_open(closing) is not none)
  claim if succeeds {
    every key: Id {
      result.has(key) == (model.has(key) and not model.reaches_without(key, closing))
    }
  }

  claim if succeeds {
    every at in 1..result.size { result[at - 1] < result[at] }
  }

  model.would_free(closing)
}

fn reason_for(model: Model, key: Id, closing: [Text]) -> Reason<Id>? fails RootNotOpen {
  claim fails == (model.first_not_open(closing) is not none)
  claim if succeeds { (result is not none) == model.reaches_without(key, closing) }
  claim if succeeds and result is some(reason) {
    model.is_best(reason.root, reason.chain, key, closing)
  }

  model.why_kept(key, closing)
}

fn tidy(edit model: Model) -> Summary {
  claim every key: Id {
    model.has(key) == ((old model).has(key) and (old model).reaches(key))
  }

  claim every key: Id {
    not model.has(key) or identical(model.get(key), (old model).get(key))
  }

  claim result.kept == model.count() and result.scanned == result.kept
  claim result.kept + result.freed == (old model).count()

  model.collect()
}

spec fn loses_nothing(before: Model, after: Model, collected: Collected<Id, Entry>) -> Bool {
  objects = collected.objects
  collected.summary.kept == after.count()
    and collected.summary.freed == objects.size
    and (every key: Id {
      (any pair in objects { pair.0 == key }) == (before.has(key) and not after.has(key))
    })
    and (every pair in objects { identical(before.get(pair.0), some(pair.1)) })
    and every at in 1..objects.size { objects[at - 1].0 < objects[at].0 }
}

fn archive(edit model: Model) -> Collected<Id, Entry> {
  claim every key: Id {
    model.has(key) == ((old model).has(key) and (old model).reaches(key))
  }

  claim loses_nothing(old model, model, result)

  model.collect_and_return()
}

fn archive_within(edit model: Model, span: Reference<Id>) -> Collected<Id, Entry> {
  claim every key: Id {
    model.has(key) == ((old model).has(key) and (old model).spares(key, span))
  }

  claim every key: Id {
    span.contains(key) or identical(model.get(key), (old model).get(key))
  }

  claim loses_nothing(old model, model, result)

  model.collect_within(span)
}

fn main() {
  var model = new_model()
  for n in 1..=6 {
    store(edit model, id(n), Entry { cents: n, note: "rent" }, [])
  }

  store(edit model, id(7), Entry { cents: 0, note: "total" }, [range(id(1), id(2))])
  open(edit model, "Q1", Reference<Id>.to(id(7)))

  answers = [
    drop(edit model, id(6)) is not none,
    first_held(model, range(id(2), id(9))) == id(2),
    would_go(model, []) == [id(3), id(4), id(5)],
    reason_for(model, id(1), []) == Reason { root: "Q1", chain: [id(7)] },
    archive_within(edit model, range(id(1), id(3))).summary.freed == 1,
    tidy(edit model).freed == 2,
    close(edit model, "Q1"),
    archive(edit model).summary.freed == 3,
  ]

  Console.print("{not answers.has(false)}")
}
