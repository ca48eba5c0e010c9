type Step = add(List<u8>) | add_run(u8, u8) | remove(List<u8>) | clear | find(u8, u8)

// Some keys, the slots of those that are unsorted, and their groups.
type Unsorted {
  keys: Keys<Int> = Keys.new(),
  slots: List<Int> = [],
  groups: Groups<Int> = Groups.new(),
}

fn Unsorted.add(edit self, key: Int) {
  slot = @keys.find_or_add(key) else @keys.size - 1
  if @slots.has(slot) { return }
  @slots.push(slot)
  @groups.add(@keys, @slots)
}

fn Unsorted.remove(edit self, index: Int) {
  @groups.swap_remove(@keys, @slots, index)
  @slots.swap_remove(index)
}

fn Unsorted.check_range(self, low: Int, high: Int) {
  var found: [u16; max_unsorted] = [0; max_unsorted]
  count = @groups.find(@keys, @slots, low, high, edit found)
  expect found[..count].map(index => @slots[index]).sorted()
    == @slots.filter(slot => low <= @keys.at(slot) <= high).sorted()
}

// A large group would slow down short reads, and empty ones would pile up and slow down long reads.
test "any steps leave small groups, in which a range's keys are found" (steps: List<Step>) {
  var unsorted = Unsorted {}
  for step in steps {
    match step {
      :add(keys) => {
        for key in keys { unsorted.add(key) }
      }
      :add_run(first, last) => {
        for done in 0..=(Int(last) - first).abs() {
          unsorted.add(if first < last { first + done } else { first - done })
        }
      }
      :remove(picks) => {
        for pick in picks {
          if not unsorted.slots.is_empty() { unsorted.remove(pick % unsorted.slots.size) }
        }
      }
      :clear => {
        unsorted.slots.clear()
        unsorted.groups.clear()
      }
      :find(a, b) => unsorted.check_range(min(a, b), max(a, b))
    }

    unsorted.check_range(0, 255)
    members = unsorted.groups.members
    expect members.all(group => group.size < full_group)
    expect members.size == 1 or members.all(group => not group.is_empty())
  }
}

test "keys that come and go leave no groups behind" {
  var unsorted = Unsorted {}
  step = each(1, -1)
  for key in 0..200 { unsorted.add(key * step) }
  while not unsorted.slots.is_empty() {
    unsorted.remove(unsorted.slots.size / 3)
    unsorted.check_range(-100, 100)
  }

  expect unsorted.groups.members.size == 1
}
