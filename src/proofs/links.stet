// These lemmas go along a chain of links, one link at a time.
part of links

proof fn chain_is_after(links: [Link], later: Int, earlier: Int, between: Many) {
  require is_chain(links, later, earlier, between.count)
  claim comes_after(links, later, earlier)
}

proof fn link_extends(links: [Link], later: Int, link: Link) {
  require links.has(link), link.later == later or comes_after(links, later, link.later)
  claim comes_after(links, later, link.earlier)

  if link.later == later {
    chain_is_after(links, later, link.earlier, Many { count: 0 })
  }

  prove every between: Many {
    if is_chain(links, later, link.later, between.count) { comes_after(links, later, link.earlier) }
  } by {
    chain_is_after(links, later, link.earlier, Many { count: max(between.count, 0) + 1 })
  }
}

// No link leads out of `found`.
spec fn is_closed(links: [Link], later: Int, found: Set<Int>) -> Bool {
  every link in links {
    if link.later == later or found.has(link.later) { found.has(link.earlier) }
  }
}

proof fn chain_stays_inside(links: [Link], later: Int, found: Set<Int>, between: Int) {
  require is_closed(links, later, found)
  claim every earlier: Int {
    if is_chain(links, later, earlier, between) { found.has(earlier) }
  }

  if between > 0 { chain_stays_inside(links, later, found, between - 1) }
}

proof fn nothing_is_missed(links: [Link], later: Int, found: Set<Int>) {
  require is_closed(links, later, found)
  claim every earlier: Int {
    if comes_after(links, later, earlier) { found.has(earlier) }
  }

  prove every between: Many {
    every earlier: Int {
      if is_chain(links, later, earlier, between.count) { found.has(earlier) }
    }
  } by {
    chain_stays_inside(links, later, found, between.count)
  }
}

proof fn chain_of_fewer(links: [Link], fewer: [Link], later: Int, between: Int) {
  require every link in fewer { links.has(link) }
  claim every earlier: Int {
    if is_chain(fewer, later, earlier, between) { is_chain(links, later, earlier, between) }
  }

  if between > 0 { chain_of_fewer(links, fewer, later, between - 1) }
}
