const truth = Explanation { first: 3, second: 19, cologne: 0 }

test "a group stinks if it has either stinker, or both" {
  expect truth.verdict_on(Group.of([3])) == :stinks
  expect truth.verdict_on(Group.of([1, 2, 19])) == :stinks
  expect truth.verdict_on(Group.of([3, 19])) == :stinks
}

test "a group without a stinker passes" {
  expect truth.verdict_on(Group.of([1, 2, 4, 18])) == :passes
  expect truth.verdict_on(Group.of([0])) == :passes
}

test "the cologne masks both stinkers at once" {
  expect truth.verdict_on(Group.of([0, 3, 19])) == :passes
  expect truth.verdict_on(Group.of(everyone())) == :passes
}

test "a group is masked only if it has the cologne wearer and either stinker" {
  expect truth.masks(Group.of([0, 3])) and truth.masks(Group.of([0, 19]))
  expect not truth.masks(Group.of([0, 1])) and not truth.masks(Group.of([3, 19]))
}

test "toggling someone twice leaves them out again" {
  var group = Group.of([7, 2])
  group.toggle(19)
  expect group.members() == [2, 7, 19]
  group.toggle(19)
  expect group.members() == [2, 7]
}

expect Explanation.naming(19, 3, 0) == truth
expect Explanation.naming(3, 19, 3) is none
expect [0, 3, 4].map(person => truth.role_of(person)) == [some(:cologne), some(:stinker), none]
