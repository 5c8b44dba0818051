fn share_at(shares: [Share?], node: Size) -> Share { shares[node] else panic("it has no share") }

test "the head falls evenly along a chain, and a lone node has none" {
  var network = Network.new(4)
  network.feed(0, :reservoir, 2.0)
  network.join(0, 1, 2.0)
  network.join(1, 3, 2.0)
  network.feed(3, :tailwater, 2.0)

  shares = network.solve()
  expect shares[2] is none
  for (node, expected) in [(0, 0.75), (1, 0.5), (3, 0.25)] {
    expect (share_at(shares, node).reservoir - expected).abs() < 1e-15
    expect (share_at(shares, node).tailwater - (1.0 - expected)).abs() < 1e-15
  }
}

test "a drop that's too small to subtract keeps its digits" {
  var network = Network.new(2)
  network.feed(0, :reservoir, 1.0)
  network.join(0, 1, 1e-20)
  network.feed(1, :tailwater, 1.0)

  drop = Share.all_from(:reservoir).drop_to(share_at(network.solve(), 0))
  expect (drop / 1e-20 - 1.0).abs() < 1e-14
}
