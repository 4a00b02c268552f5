test "nodes are numbered in the order that they first appear" {
  var graph = Graph<Text>.new()
  graph.add_node("cy")
  graph.add_edge("ann", "bo", 2.5)
  graph.add_edge("bo", "cy")
  graph.add_node("ann")
  expect graph.node_count() == 3 and graph.edge_count() == 2
  expect graph.edges == [Edge { a: 1, b: 2, weight: 2.5 }, Edge { a: 2, b: 0, weight: 1.0 }]
}

test "a weight that isn't positive and finite is refused, and adds no node" {
  var graph = Graph<Text>.new()
  weight = each(0.0, -0.0, -1.0, F64.nan(), F64.infinity(), -F64.infinity())
  expect graph.add_edge("ann", "bo", weight) fails :bad_weight(_)
  expect graph.node_count() == 0 and graph.edge_count() == 0
}
