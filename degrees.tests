type Node = u32 where it < 6
type Step = set(Node, degree: Node) | remove(Node) | pop

test "the queue of degrees agrees with a plain list" (steps: List<Step>) {
  var degrees = Degrees.new(6), model = List<(u32, Size)>()
  for step in steps {
    match step {
      :set(node, _) | :remove(node) => {
        if model.any(each => each.0 == node) { degrees.remove(node) }
        model.retain(each => each.0 != node)
        if step is :set(_, degree) {
          degrees.add(node, degree)
          model.insert(0, (node, degree))
        }
      }
      :pop => if model.find_min_by(each => each.1) is some(at) {
        (node, degree) = model.remove(at)
        expect degrees.pop() == node and degrees.of(node) == degree
      }
    }
  }
}
