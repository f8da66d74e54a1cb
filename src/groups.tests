test "ties that overlap make one group, led by its first difference" {
  var groups = Groups.new(5)
  groups.tie([4, 3])
  groups.tie([1, 4])
  expect groups.leaders == [0, 1, 2, 1, 1]
  expect groups.members(1) == [1, 3, 4]
  expect groups.leaders_in([false, true, true, true, true]) == [1, 2]
}

test "changes that split a group aren't allowed" {
  var groups = Groups.new(3)
  groups.tie([0, 2])
  expect groups.allows([true, false, true]) and groups.allows([false, true, false])
  expect not groups.allows([true, true, false]) and not groups.allows([false, false, true])
  expect not groups.allows([true, true])
}

test "separating one group leaves the others" {
  var groups = Groups.new(4)
  groups.tie([0, 2])
  groups.tie([1, 3])
  groups.separate(2)
  expect groups.leaders == [0, 1, 2, 1]
}
