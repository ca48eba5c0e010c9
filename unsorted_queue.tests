// With small blocks, a few hundred keys are enough to leave dozens unsorted.
test "it gives a range's unsorted slots in key order" (added: List<u8>, a: u8, b: u8) {
  var keys = Keys<Int>.new(), order = Order<Int>.new(4)
  for key in List.filled_by(300, n => n * 2) + added.map(n => Int(n) * 2 + 1) {
    if keys.find_or_add(key) is none { order.add(keys, keys.size - 1) }
  }

  (low, high) = (Int(min(a, b)) * 2 + 1, Int(max(a, b)) * 2 + 1)
  var queue = UnsortedQueue.between(keys, order, low, high)
  in_range = order.unsorted.filter(slot => low <= keys.at(slot) <= high)
  for slot in in_range.sorted_by(slot => Int(keys.at(slot))) {
    expect queue.least() == slot
    expect queue.pop() == [slot]
  }

  expect queue.least() is none
}
