// A queue of nodes that gives out one of the lowest degree, and of those the latest to be added.

// For each degree, a doubly linked list of its nodes.
pub type Degrees { links: List<Link>, firsts: List<u32?>, lowest: Size = 0 }

type Link { degree: u32 = 0, previous: u32? = none, next: u32? = none }

// Nodes and degrees both have to be less than `size`.
pub fn Degrees.new(size: Size) -> Degrees {
  Degrees { links: List.filled(size, Link {}), firsts: List.filled<u32?>(size, none) }
}

// The degree with which the node was last added.
pub fn Degrees.of(self, node: u32) -> Size { @links[node].degree }

pub fn Degrees.add(edit self, node: u32, degree: Size) {
  next = replace(edit @firsts[degree], node)
  if next is some(other) { @links[other].previous = node }
  @links[node] = Link { degree: u32(degree), next }
  @lowest = min(@lowest, degree)
}

// The node has to be in the queue.
pub fn Degrees.remove(edit self, node: u32) {
  link = @links[node]
  if link.next is some(next) { @links[next].previous = link.previous }
  if link.previous is some(previous) {
    @links[previous].next = link.next
  } else {
    @firsts[link.degree] = link.next
  }
}

// The queue mustn't be empty.
pub fn Degrees.pop(edit self) -> u32 {
  loop {
    if @firsts[@lowest] is some(node) {
      @remove(node)
      return node
    }

    @lowest += 1
  }
}
