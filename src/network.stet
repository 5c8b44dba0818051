// Solves a network of nodes that pass water in proportion to the difference in their heads.
//
// It takes the nodes out one at a time, joining each one's neighbors so that they feel no change,
// and then puts them back. That is Gaussian elimination, arranged so that nothing is ever
// subtracted. So the answer keeps its digits even where clay meets gravel, which passes 100,000
// times as much, and where sweeping the grid until it stops changing would stop far too early.
import ./design { Water }
import ./grid

// How much of a node's head comes from each water. They add up to 1, but both are kept, since
// `1 - reservoir` would lose the digits of a node that's nearly at the reservoir's level.
pub data Share { reservoir: F64, tailwater: F64 }

pub fn Share.all_from(water: Water) -> Share {
  match water {
    :reservoir => Share { reservoir: 1.0, tailwater: 0.0 }
    :tailwater => Share { reservoir: 0.0, tailwater: 1.0 }
  }
}

// This is `@reservoir - other.reservoir`, in a form that's accurate near both 0 and 1.
pub fn Share.drop_to(self, other: Share) -> F64 {
  @reservoir * other.tailwater - other.reservoir * @tailwater
}

// The most by which the numbers of two joined nodes may differ.
const span = grid.rows

// A node's conductance to each water, and to each of the next nodes.
type Node { to_reservoir: F64 = 0.0, to_tailwater: F64 = 0.0, ahead: [F64; span] = [0.0; span] }

fn Node.total(self) -> F64 { @to_reservoir + @to_tailwater + @ahead.sum() }

pub type Network { nodes: List<Node> }

pub fn Network.new(size: Size) -> Network { Network { nodes: List.filled(size, Node {}) } }

pub fn Network.join(edit self, first: Size, second: Size, conductance: F64) {
  require first < second <= first + span, second < @nodes.size

  @nodes[first].ahead[second - first - 1] += conductance
}

pub fn Network.feed(edit self, node: Size, water: Water, conductance: F64) {
  match water {
    :reservoir => @nodes[node].to_reservoir += conductance
    :tailwater => @nodes[node].to_tailwater += conductance
  }
}

// Returns each node's share, or none for a node that nothing was joined to. Every other node has to
// lead to some water.
pub fn Network.solve(take self) -> List<Share?> {
  for at in 0..@nodes.size { @take_out(at) }

  var shares: List<Share?> = List.filled(@nodes.size, none)
  for at, node in reverse @nodes { shares[at] = node.share(shares[at + 1..]) }
  shares
}

fn Network.take_out(edit self, at: Size) {
  node = @nodes[at]
  total = node.total()
  for near, link in node.ahead {
    if link == 0.0 { continue }
    part = link / total
    edit neighbor = @nodes[at + 1 + near]
    neighbor.to_reservoir += part * node.to_reservoir
    neighbor.to_tailwater += part * node.to_tailwater
    for far in near + 1..span { neighbor.ahead[far - near - 1] += part * node.ahead[far] }
  }
}

// The weighted mean of all that the node was joined to when it was taken out.
fn Node.share(self, later: [Share?]) -> Share? {
  total = @total()
  if total == 0.0 { return none }

  var reservoir = @to_reservoir, tailwater = @to_tailwater
  for offset, link in @ahead {
    if link == 0.0 { continue }
    next = later[offset] else panic("a joined node leads to no water")
    reservoir += link * next.reservoir
    tailwater += link * next.tailwater
  }

  Share { reservoir: reservoir / total, tailwater: tailwater / total }
}
