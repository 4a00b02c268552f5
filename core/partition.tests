test "communities are numbered in the order of their first nodes" {
  partition = Partition.of([4, 0, 4, 2, 0])
  expect partition.labels == [0, 1, 0, 2, 1] and partition.count == 3
  expect partition.totals([1.0, 2.0, 4.0, 8.0, 16.0]) == [5.0, 18.0, 8.0]
}

expect Partition.singletons(3).labels == [0, 1, 2]
expect Partition.singletons(0).count == 0
