// Following the links that put one inspection after another.
part proofs/links

import ./brief { Many, comes_after, has_circle, is_chain }
import ./rows { Link }

// Each inspection that `later` comes after, directly or through any others.
pub fn all_before(links: [Link], later: Int) -> Set<Int> {
  claim every earlier: Int { result.has(earlier) == comes_after(links, later, earlier) }

  var found = Set<Int>(), to_visit: List<Int> = [later]
  while to_visit.pop() is some(visited) {
    invariant every it in found { comes_after(links, later, it) }
    invariant every it in to_visit { it == later or found.has(it) }
    invariant every link in links {
      if link.later == later or found.has(link.later) {
        found.has(link.earlier) or to_visit.has(link.later)
      }
    }

    for at, link in links {
      invariant every it in found { comes_after(links, later, it) }
      invariant visited == later or found.has(visited)
      invariant every it in to_visit { it == later or found.has(it) }
      invariant every i, other in links {
        if other.later == later or found.has(other.later) {
          found.has(other.earlier)
            or to_visit.has(other.later)
            or (other.later == visited and i >= at)
        }
      }

      if link.later == visited and not found.has(link.earlier) {
        proof link_extends(links, later, link)
        found.add(link.earlier)
        to_visit.push(link.earlier)
      }
    }
  }

  proof nothing_is_missed(links, later, found)
  found
}

// The inspections that come after themselves, in order of their numbers.
pub fn in_circles(links: [Link]) -> List<Int> {
  claim every number: Int { result.has(number) == comes_after(links, number, number) }
  claim result.is_empty() != has_circle(links)

  linked = Set.of(links.map(link => link.earlier)).keys()
  linked.filter(it => all_before(links, it).has(it)).sorted()
}

pub proof fn fewer_make_no_circle(links: [Link], fewer: [Link]) {
  require every link in fewer { links.has(link) }
  claim has_circle(links) or not has_circle(fewer)

  prove every it: Int {
    every between: Many {
      if is_chain(fewer, it, it, between.count) { is_chain(links, it, it, between.count) }
    }
  } by {
    chain_of_fewer(links, fewer, it, between.count)
  }
}
