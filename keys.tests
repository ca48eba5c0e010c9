type SmallKey = Int where 0 <= it < 16

type Step = add(SmallKey) | remove(u8)

fn check(table_size: TableSize, steps: [Step]) {
  var keys = Keys<Text>.new(table_size), model = List<Text>()
  for step in steps {
    match step {
      :add(number) => {
        key = "key {number}"
        expect keys.find_or_add(key) == model.find(key)
        model.push_unique(key)
      }
      :remove(pick) => {
        if model.is_empty() { continue }
        keys.swap_remove(pick % model.size)
        expect keys.slot_of(model.swap_remove(pick % model.size)) is none
      }
    }

    expect keys.size == model.size
    for slot, key in model { expect keys.at(slot) == key and keys.slot_of(key) == slot }
  }
}

test "keys have the slots that they would have in a list" (steps: List<Step>) {
  check(each(1, 3, default_table_size), steps)
}

test "a key can be removed from any table" {
  check(
    3,
    List.filled_by(10, number => Step.add(number)) + List.filled(10, Step.remove(u8(each(0..10)))),
  )
}
