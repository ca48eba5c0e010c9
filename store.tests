import sorted { SortedMap }
import ./marks { Marks }

type Step = put(List<u8>) | remove(u8) | keep_unless(u8, u8) | read(u8, u8)

fn name(number: u8) -> Text { "{number.zero_pad(3)}" }

test "it agrees with a sorted map" (steps: List<Step>) {
  var store = Store<Text, Int>.new(4), model = SortedMap<Text, Int>.new()

  // A store needs a few dozen keys before it leaves any unsorted.
  for number in 0..each(0, 50) {
    expect store.put(name(u8(number * 5)), 0) == model.put(name(u8(number * 5)), 0)
  }

  for value, step in steps {
    match step {
      :put(numbers) => {
        for number in numbers {
          expect store.put(name(number), value) == model.put(name(number), value)
        }
      }
      :remove(number) => expect store.remove(name(number)) == model.remove(name(number))
      :keep_unless(low, high) => {
        var freed = Marks.new(store.values.size)
        for slot in 0..freed.size {
          if name(low) <= store.keys.at(slot) <= name(high) { freed.add(slot) }
        }

        store.sweep(Sweep.new(freed.complement()), () => {})
        model.retain((key, _) => not (name(low) <= key <= name(high)))
      }
      :read(a, b) => {
        (low, high) = (name(min(a, b)), name(max(a, b)))
        expect store.between(low, high).list()
          == model.iter().at_least(low).at_most(high).pairs().list()
      }
    }

    expect store.between("", "999").list() == model.pairs().list()
    for (key, stored) in model.pairs() { expect store.get(key) == stored }
  }
}
