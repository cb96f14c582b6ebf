// The plain search that the collector is compared with. It uses nothing of the package's.

// Says for each cell whether the roots lead to it. `links[i]` lists the cells that cell i links to.
pub fn reachable(links: [List<Int>], roots: [Int]) -> List<Bool> {
  var seen = List.filled(links.size, false), stack = copy roots
  while stack.pop() is some(cell) {
    if seen[cell] { continue }
    seen[cell] = true
    stack.extend(links[cell])
  }

  seen
}

expect reachable([[2], [0], [0, 3], []], [0]) == [true, false, true, true]
expect reachable([[0]], []) == [false]
