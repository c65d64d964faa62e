// A list of windows that can give the intersection of any run of them in logarithmic time.

import ../rule { Window }

// A segment tree. The second half of the nodes is the windows themselves, and each other node is
// the intersection of the two at twice its index.
pub type Overlaps { nodes: List<Window> }

const everywhere = Window { first: Int.min_value(), last: Int.max_value() }

pub fn Overlaps.new(windows: [Window]) -> Overlaps {
  var nodes = windows + windows
  for node in reverse 1..windows.size {
    nodes[node] = nodes[2 * node].intersection(nodes[2 * node + 1])
  }

  Overlaps { nodes }
}

pub fn Overlaps.set(edit self, at: Size, window: Window) {
  var node = @nodes.size / 2 + at
  @nodes[node] = window
  while node > 1 {
    node /= 2
    @nodes[node] = @nodes[2 * node].intersection(@nodes[2 * node + 1])
  }
}

// Returns the intersection of the windows from index `from` up to `to`, which isn't included.
pub fn Overlaps.of_run(self, from: Size, to: Size) -> Window {
  var low = @nodes.size / 2 + from, high = @nodes.size / 2 + to, overlap = everywhere
  while low < high {
    if low % 2 == 1 { overlap = overlap.intersection(@nodes[low]) }
    if high % 2 == 1 { overlap = overlap.intersection(@nodes[high - 1]) }
    low = (low + 1) / 2
    high /= 2
  }

  overlap
}
