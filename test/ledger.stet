// Checks the answers and times of a ledger's reads and questions, before and after late entries.
// The ledger has 1,000 accounts, each with an entry on each of 1,000 days.

import rangegc { Collector, Reason, Reference }
import time { Date }
import /support/checks { Mistake, best_of, best_of_both, time_of }

type Ledger = Collector<(Text, Date), Int>

const turns = 5
const max_slowdown = 3

// This is for one question about each account.
const time_limit = 2s

const accounts: List<Text> = List.filled_by(1000, n => "account {n.zero_pad(3)}")

// These start at 2025-01-01.
const days: List<Date> = List.filled_by(1004, n => Date.from_day_number(20_089 + n))

fn key(name: Str, day: Int) -> (Text, Date) { (name, days[day]) }

fn new_ledger() -> Ledger {
  var ledger = Ledger.new()
  for day in 0..1000 {
    for account in accounts { ledger.put(key(account, day), day) }
  }

  ledger
}

// Returns a ledger whose report holds each entry itself.
fn held_directly() -> Ledger {
  var ledger = new_ledger()
  ledger.add_root("all", [Reference.between(key(accounts[0], 0), key(accounts[999], 1000))])
  ledger.collect()
  ledger
}

// Does some work in a ledger and in one with late entries, which mustn't be much slower.
fn compare<E>(title: Str, plain: Ledger, late: Ledger, work: readonly fn(Ledger) fails E) {
  (before, after) =
    best_of_both(turns, () => time_of(() => work(plain)), () => time_of(() => work(late)))
  Console.print("{title}: {before}, and {after} after late entries")
  if after > before * max_slowdown { fail Mistake { problem: "late entries slow down {title}" } }
}

// Reads five days from each day on, in each account. Each entry's value is its day.
fn read_all(ledger: Ledger) {
  var total = 0
  for account in accounts {
    for first in 0..1000 {
      var next = first
      for (_, entry) in ledger.held_by(
        Reference.between(key(account, first), key(account, first + 4))
      ) {
        if entry.value != next { fail Mistake { problem: "a read is out of order" } }
        next += 1
      }

      total += next - first
    }
  }

  if total != (if ledger.count() == 1_000_000 { 4_990_000 } else { 4_994_000 }) {
    fail Mistake { problem: "the reads gave {total} keys" }
  }
}

fn short_reads() {
  plain = held_directly()
  var late = held_directly()
  for account in accounts { late.put(key(account, 1000), 1000) }
  compare("a million short reads", plain, late, ledger => read_all(ledger))
}

fn ask(ledger: Ledger, asked: (Text, Date), root: Str, chain: [(Text, Date)]) {
  if ledger.why_kept(asked) != Reason { root, chain } {
    fail Mistake { problem: "the reason for {asked} is wrong" }
  }
}

fn keys_that_a_report_holds() {
  plain = held_directly()
  var late = held_directly()
  late.put(key(accounts[0], 1000), 1000)
  compare("10,000 questions with no chain", plain, late, ledger => {
    for account in accounts {
      for day in 0..10 { ask(ledger, key(account, day), "all", []) }
    }
  })
}

// Asks about each account's first entry, which the total on some day has to hold.
fn ask_about_each_account(title: Str, ledger: Ledger, day_of_total: fn(Int) -> Int) {
  best = best_of(turns, () => {
    time_of(() => {
      for number, account in accounts {
        ask(ledger, key(account, 0), "totals", [key("total", day_of_total(number))])
      }
    })
  })

  Console.print("1,000 questions {title}: {best}")
  if best > time_limit {
    fail Mistake { problem: "the questions {title} are too slow" }
  }
}

fn keys_that_totals_hold() {
  var ledger = new_ledger()
  for number, account in accounts {
    ledger.put(key("total", number + 1), 0, [
      Reference.between(key(account, 0), key(account, 1000)),
    ])
  }

  ledger.add_root("totals", [Reference.between(key("total", 0), key("total", 1000))])
  if ledger.collect().kept != 1_001_000 { fail Mistake { problem: "an object was freed" } }
  ask_about_each_account("through totals", ledger, number => number + 1)

  day_of_total = List.filled_by(1000, number => if number == 500 { 0 } else { number + 1 })
  ledger.put(key("total", 0), 0, [Reference.to(key("account 500", 0))])
  ask_about_each_account("with a late total", ledger, number => day_of_total[number])

  for account in accounts { ledger.put(key(account, 1000), 1000) }
  ask_about_each_account("with 1,000 late entries", ledger, number => day_of_total[number])
}

fn main() {
  short_reads()
  keys_that_a_report_holds()
  keys_that_totals_hold()
}
