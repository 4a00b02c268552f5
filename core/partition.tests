test "communities are numbered in the order of their first nodes" {
  partition = Partition.of([4, 0, 4, 2, 0])
  expect partition.labels == [0, 1, 0, 2, 1] and partition.count == 3
  expect partition.totals([1.0, 2.0, 4.0, 8.0, 16.0]) == [5.0, 18.0, 8.0]
}

test "a community's members are listed in order" {
  members = Partition.of([4, 0, 4, 2, 0]).members()
  expect members.of(0) == [0, 2] and members.of(1) == [1, 4] and members.of(2) == [3]
}

expect Partition.of([4, 0, 4, 2, 0]).merged_by(Partition.of([0, 1, 0])).labels == [0, 1, 0, 0, 1]
expect Partition.singletons(3).labels == [0, 1, 2]
expect Partition.singletons(0).count == 0
