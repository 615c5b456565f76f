// Proposes an order with little fill, by the approximate minimum degree of Amestoy, Davis and Duff.
// It always eliminates an unknown that seems to be tied to the fewest others.
//
// That ties those others to each other. They're kept as one clique, named after the pivot, and not
// as pairs, so the lists stay in proportion to the pattern. Unknowns whose lists become the same
// are merged into one node, whose weight is their number.

import ./degrees { Degrees }
import ./pattern { Pattern }

type Node = u32

// A survey may read this many items, and `patience` more for each unknown in the clique and for
// each survey that was skipped.
const short_lists = 100
const patience = 8

type Graph {
  // For each node.
  weights: List<u32>,            // This is 0 once it has been eliminated or merged.
  ties: List<List<Node>>,        // Its neighbors in the pattern that no clique is known to cover.
  cliques_of: List<List<Node>>,  // Some of these may have been absorbed since its last survey.
  merged: List<List<Node>>,      // The other unknowns that it stands for.
  latest: List<Node?>,           // The latest clique that it joined.
  degrees: Degrees,              // An upper limit on the weight of its neighbors.
  skipped: List<u32>,            // The cliques that it has joined since its last survey.

  // For each pivot.
  members: List<List<Node>>,
  cliques: List<Clique>,
}

type Clique {
  weight: u32 = 0,   // This is 0 once a later clique has absorbed it.
  outside: u32 = 0,  // The weight of its members that aren't in the clique `measured_for`.
  measured_for: Node? = none,
}

// What a member of the newest clique has besides that one. Equal lists have equal digests.
type Survey { node: Node, outside: Size, digest: u32 }

pub fn order(pattern: Pattern) -> List<Int> {
  var graph = Graph.of(pattern), chosen = List<Int>(), surveys = List<Survey>()
  while chosen.size < pattern.size() {
    pivot = graph.degrees.pop()
    chosen.push(pivot)
    for unknown in graph.merged[pivot].take() { chosen.push(unknown) }
    graph.eliminate(pivot, pattern.size() - chosen.size, edit surveys)
  }

  chosen
}

fn Graph.of(pattern: Pattern) -> Graph {
  size = pattern.size()
  var graph = Graph {
    weights: List.filled(size, u32(1)),
    ties: List.filled_by(size, node => pattern.rows[node].filter(other => other != node)),
    cliques_of: List.filled(size, List<Node>()),
    merged: List.filled(size, List<Node>()),
    latest: List.filled<Node?>(size, none),
    degrees: Degrees.new(size),
    skipped: List.filled(size, u32(0)),
    members: List.filled(size, List<Node>()),
    cliques: List.filled(size, Clique {}),
  }

  for node in 0..size { graph.degrees.add(Node(node), graph.ties[node].size) }
  graph
}

// `remaining` is the weight of all the other nodes.
fn Graph.eliminate(edit self, pivot: Node, remaining: Size, edit surveys: List<Survey>) {
  eliminated = replace(edit @weights[pivot], 0)
  members = @gather(pivot)
  weight = members.sum(node => Int(@weights[node]))
  for node in members {
    @degrees.remove(node)
    @skipped[node] = if @is_due(node, weight) { 0 } else { @skipped[node] + 1 }
    if @skipped[node] == 0 { @measure_cliques_of(node, pivot) }
  }

  surveys.clear()
  for node in members {
    if @skipped[node] == 0 { surveys.push(@survey(node, pivot)) }
  }

  @merge_twins(edit surveys)

  // A node that was skipped is taken to have had none of the clique's members as neighbors.
  for node in members {
    if @skipped[node] > 0 { surveys.push(Survey { node, outside: remaining, digest: 0 }) }
  }

  for survey in surveys {
    own = @weights[survey.node]
    if own == 0 { continue }
    outside = min(survey.outside, @degrees.of(survey.node) - eliminated)
    @degrees.add(survey.node, min(weight + outside, remaining) - own)
    @cliques_of[survey.node].push(pivot)
  }

  @cliques[pivot].weight = u32(weight)
  @members[pivot] = members
}

// A hub joins a clique for each of its many neighbors, so surveying it each time would take the
// square of their number. Lists that are long, even for a clique of this weight, wait until enough
// skipped surveys have paid for one.
fn Graph.is_due(self, node: Node, weight: Size) -> Bool {
  @ties[node].size + @cliques_of[node].size <= short_lists + patience * (weight + @skipped[node])
}

// Returns the pivot's neighbors, whose clique absorbs all those that the pivot was in.
fn Graph.gather(edit self, pivot: Node) -> List<Node> {
  var members = @ties[pivot].take()
  for name in @cliques_of[pivot].take() {
    @cliques[name].weight = 0
    members.append(@members[name].take())
  }

  members.retain(node => @weights[node] > 0 and replace(edit @latest[node], pivot) != pivot)
  members
}

// Counts the node, which is in the pivot's clique, out of each of its other cliques. One that has
// nothing left is absorbed too.
fn Graph.measure_cliques_of(edit self, node: Node, pivot: Node) {
  for name in @cliques_of[node] {
    edit clique = @cliques[name]
    if clique.weight == 0 { continue }
    if replace(edit clique.measured_for, pivot) != pivot { clique.outside = clique.weight }
    clique.outside -= @weights[node]
    if clique.outside == 0 { (clique.weight, @members[name]) = (0, []) }
  }
}

// Drops from the node's lists all that the pivot's clique covers, and adds up what's left.
fn Graph.survey(edit self, node: Node, pivot: Node) -> Survey {
  var outside = 0, digest: u32 = 0
  @ties[node].retain(other => @weights[other] > 0 and @latest[other] != pivot)
  for other in @ties[node] {
    outside += @weights[other]
    digest = mixed(digest, other)
  }

  @cliques_of[node].retain(name => @cliques[name].weight > 0)
  for name in @cliques_of[node] {
    outside += @cliques[name].outside
    digest = mixed(digest, name)
  }

  Survey { node, outside, digest }
}

fn mixed(digest: u32, node: Node) -> u32 { (digest.rotate_left(5) ^ node) *% 0x9e37_79b1 }

// Ties keep their rising order, and cliques the order in which they were made, so twins' lists are
// equal. Missing a pair whose digest is shared by a third node only costs a little time.
fn Graph.merge_twins(edit self, edit surveys: [Survey]) {
  surveys.sort_by_int(survey => survey.digest)
  var first = 0
  for at in 1..surveys.size {
    (kept, twin) = (surveys[first].node, surveys[at].node)
    if surveys[first].digest != surveys[at].digest
        or @ties[kept] != @ties[twin]
        or @cliques_of[kept] != @cliques_of[twin] {
      first = at
      continue
    }

    @weights[kept] += replace(edit @weights[twin], 0)
    others = @merged[twin].take()
    @merged[kept].push(twin)
    @merged[kept].append(others)
  }
}
