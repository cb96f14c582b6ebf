// Why the second walk in `count_reached` takes off just the marks that the first one made.
part of collector

// With the marks read as their opposites, the cells that were reached are the only new ones. So the
// second search goes just as the first did, and leaves every cell looking marked.
proof fn unmarking_undoes_marking(cells: [Links], root: u32) {
  require search.has_no_flags(cells)

  spec marked = searched(cells, [root])
  claim is_at_rest(marked)
  claim searched(as_seen(marked, false), [root]) == as_seen(cells, false)

  search.changes_no_link(cells, [root])
  search.ignores_the_rest(cells, as_seen(marked, false), [root])
}
