test "marks and their complement divide the slots between them" (picks: List<u8>) {
  size = each(0, 1, 63, 64, 65, 200)
  all = List.filled_by(size, slot => slot)
  picked = all.filter(slot => picks.has(u8(slot)))
  var marks = Marks.new(size)
  for slot in picked { marks.add(slot) }
  expect marks.slots() == picked and all.filter(slot => marks.has(slot)) == picked
  expect marks.complement().slots() == all.filter(slot => not picked.has(slot))

  marks.add_all(marks.complement())
  expect marks.slots() == all
  for slot in picked { marks.remove(slot) }
  expect marks.complement().slots() == picked
}
