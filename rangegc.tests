test "a reference to a key contains only that key" {
  reference = Reference.to(5)
  expect reference.contains(5) and not reference.contains(4) and not reference.contains(6)
}

test "a range contains both of its bounds, and nothing outside them" {
  range = Reference.between(3, 5)
  expect [2, 3, 4, 5, 6].filter(key => range.contains(key)) == [3, 4, 5]
}

test "a range of texts contains keys of any length" {
  range = Reference<Text>.between("2027-01", "2027-02")
  expect range.contains("2027-01-31") and not range.contains("2027-02-01")
}

test "reversed bounds are refused, and equal ones aren't" {
  expect Reference.between(5, 4) fails ReversedRange {}
  expect Reference.between(5, 5) == Reference.to(5)
}

test "the refusal of reversed bounds says what's wrong" {
  var message = ""
  _ = Reference.between(5, 4) catch e { message = "{e}" }
  expect message == "the range's low bound is greater than its high bound"
}

test "put stores an object, and returns the one that it replaces" {
  var collector = Collector<Int, Text>.new()
  expect collector.put(1, "rent", [Reference.to(2)]) is none
  expect collector.put(1, "wages") == Object { value: "rent", references: [Reference.to(2)] }
  expect collector.get(1)?.value == "wages" and collector.count() == 1
}

test "remove returns the object once" {
  var collector = Collector<Int, Text>.new()
  collector.put(1, "rent")
  expect collector.remove(1)?.value == "rent"
  expect collector.remove(1) is none and not collector.has(1) and collector.count() == 0
}

test "an object can be changed in place" {
  var collector = Collector<Int, Int>.new()
  collector.put(1, 10)
  if edit collector.get(1) is some(object) { object.value += 5 }
  expect collector.get(1)?.value == 15
}

test "held_by gives a range's objects in key order" {
  var collector = Collector<Int, Int>.new()
  for key in [9, 3, 7, 1, 5] { collector.put(key, key * 10) }
  expect collector.held_by(Reference.between(3, 7)).map(pair => pair.1.value) == [30, 50, 70]
  expect collector.held_by(Reference.to(4)).count() == 0
}

test "removing a root twice doesn't remove a later one of another name" {
  var collector = Collector<Int, Int>.new()
  collector.add_root("first", [Reference.to(1)])
  expect collector.remove_root("first")
  collector.add_root("second", [Reference.to(1)])
  expect not collector.remove_root("first")
  expect collector.remove_root("second")
}
