fn slots_of(marks: Marks) -> List<Int> {
  var slots = List<Int>()
  marks.for_each(slot => slots.push(slot))
  slots
}

test "marks and their complement divide the slots between them" (picks: List<u8>) {
  size = each(0, 1, 63, 64, 65, 200)
  all = List.filled_by(size, slot => slot)
  picked = all.filter(slot => picks.has(u8(slot)))
  var marks = Marks.new(size)
  for slot in picked { marks.add(slot) }
  expect slots_of(marks) == picked and all.filter(slot => marks.has(slot)) == picked
  expect marks.count() == picked.size
  expect slots_of(marks.complement()) == all.filter(slot => not picked.has(slot))

  marks.add_all(marks.complement())
  expect slots_of(marks) == all
  for slot in picked { marks.remove(slot) }
  expect slots_of(marks.complement()) == picked
}
