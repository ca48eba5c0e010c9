// A small reporting model. Entries are keyed by date, and a total refers to a whole span of them.

import rangegc { Collector, Reference }
import time { Date }

// A total adds up the amounts that its references hold.
type Entry = amount(Int) | total
type Model = Collector<Date, Entry>

fn date(text: Str) -> Date { Date.parse(text) else panic("the demo's dates are valid") }

fn total_at(model: Model, key: Date) -> Int {
  object = model.get(key) else panic("an open report keeps its total")
  var sum = 0
  for reference in object.references {
    for (_, held) in model.held_by(reference) {
      if held.value is :amount(dollars) { sum += dollars }
    }
  }

  sum
}

fn collect(edit model: Model, occasion: Str) {
  summary = model.collect()
  Console.print("{occasion}: kept {summary.kept}, freed {summary.freed}")
}

fn main() {
  var model = Model.new()
  model.put(date("2026-12-15"), :amount(900))
  model.put(date("2027-01-10"), :amount(100))
  model.put(date("2027-03-20"), :amount(250))

  // The report names only its total, and the total holds the quarter.
  first_quarter = Reference.between(date("2027-01-01"), date("2027-03-31"))
  total_key = date("2027-04-01")
  model.put(total_key, :total, [first_quarter])
  model.add_root("first quarter", [Reference.to(total_key)])
  collect(edit model, "With the report open")
  Console.print("The quarter's total is {total_at(model, total_key)}")

  // Nothing names this entry's key, but it falls inside the quarter.
  model.put(date("2027-02-14"), :amount(50))
  collect(edit model, "After a late entry")
  Console.print("The quarter's total is {total_at(model, total_key)}")

  model.remove_root("first quarter")
  collect(edit model, "With the report closed")
}
