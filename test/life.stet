// Times the whole life of a reporting model, as INTERNALS.md describes it, once with Int keys and
// once with keys that are an account's name and a date. Pass "ints" or "accounts" to run just one.

import random
import rangegc { Collector, Reference }
import time { Date }
import /support/checks { Mistake }

const periods = 40
const rounds = 40
const first_objects = 1_000_000

// Every possible key has a number, in key order. At first, one number in four has an object.
const period_size = 100_000
const spacing = periods * period_size / first_objects
const days_per_account = 1000

// What the model's reads and collections add up to. The first version of the package gave these.
data Totals { got: Int = 0, read: Int = 0, kept: Int = 0, freed: Int = 0 }

const expected = Totals { got: 1531945932220, read: 42656643738377, kept: 40167255, freed: 647532 }

// Returns a range in a period, which holds 2,000 to 6,000 of the first objects.
fn random_range<K: Key + Ordered + Copy + Owned>(
  edit rng: random.Rng,
  period: Int,
  key: fn(Int) -> K,
) -> Reference<K> {
  width = (2000 + rng.below(4000)) * spacing
  low = period * period_size + rng.below(period_size - width)
  Reference.between(key(low), key(low + width))
}

// Nine references in ten stay in their own period, and the others go to one that's no earlier. So
// closing the oldest report frees its period.
fn target_period(edit rng: random.Rng, own: Int, period_end: Int) -> Int {
  if rng.below(10) > 0 { own } else { own + rng.below(period_end - own) }
}

// Puts a plain entry or a calculation.
fn put_object<K: Key + Ordered + Copy + Owned>(
  edit model: Collector<K, Int>,
  edit rng: random.Rng,
  number: Int,
  period_end: Int,
  key: fn(Int) -> K,
) {
  if rng.below(2) == 0 {
    model.put(key(number), number)
    return
  }

  own = number / period_size
  single = target_period(edit rng, own, period_end) * period_size + rng.below(period_size)
  range = random_range(edit rng, target_period(edit rng, own, period_end), key)
  model.put(key(number), number, [Reference.to(key(single - single % spacing)), range])
}

fn live<K: Key + Ordered + Copy + Owned>(title: Str, key: fn(Int) -> K) {
  var rng = random.new(1), numbers = List.filled_by(first_objects, n => n * spacing)
  rng.shuffle(edit numbers)
  var model = Collector<K, Int>.new(), totals = Totals {}
  var putting = 0s, getting = 0s, reading = 0s, collecting = 0s

  start = Clock.monotonic()
  for number in take numbers { put_object(edit model, edit rng, number, periods, key) }
  for period in 0..periods {
    model.add_root("report {period}", [random_range(edit rng, period, key)])
  }

  filling = Clock.monotonic() - start
  for round in 0..rounds {
    oldest = round / 2
    first_number = oldest * period_size
    round_start = Clock.monotonic()
    for _ in 0..20_000 {
      number = first_number + rng.below(periods * period_size)
      put_object(edit model, edit rng, number, oldest + periods, key)
    }

    after_puts = Clock.monotonic()
    for _ in 0..20_000 {
      number = first_number + rng.below(first_objects) * spacing
      if model.get(key(number)) is some(object) { totals.got += object.value }
    }

    after_gets = Clock.monotonic()
    for _ in 0..100 {
      range = random_range(edit rng, oldest + rng.below(periods), key)
      for (_, object) in model.held_by(range) { totals.read += object.value }
    }

    after_reads = Clock.monotonic()

    // Every other round, the oldest period's report gives way to a new period's.
    period = oldest + if round % 2 == 0 { rng.below(periods) } else { periods }
    report = "report {period % periods}"
    model.remove_root(report)
    model.add_root(report, [random_range(edit rng, period, key)])
    summary = model.collect()
    totals.kept += summary.kept
    totals.freed += summary.freed

    putting += after_puts - round_start
    getting += after_gets - after_puts
    reading += after_reads - after_gets
    collecting += Clock.monotonic() - after_reads
  }

  Console.print("{title}: {(Clock.monotonic() - start).ms()} ms")
  Console.print("  first puts {filling.ms()}, late puts {putting.ms()}, gets {getting.ms()}")
  Console.print("  ranges {reading.ms()}, collections {collecting.ms()}")
  if totals != expected {
    fail Mistake { problem: "the totals are {totals}, and not {expected}" }
  }
}

fn main() {
  if not Env.args().any(arg => arg == "accounts") { live("Int keys", number => number) }
  if Env.args().any(arg => arg == "ints") { return }

  accounts = (periods + rounds) * period_size / days_per_account
  names = List.filled_by(accounts, account => "account-{account.zero_pad(5)}")
  dates = List.filled_by(days_per_account, day => Date.from_day_number(20_000 + day))
  live("Names and dates", number => {
    (names[number / days_per_account], dates[number % days_per_account])
  })
}
