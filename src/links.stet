// Following the links that put one inspection after another.
import ./rows { Link }

// Each inspection that `later` comes after, directly or through any others.
pub fn all_before(links: [Link], later: Int) -> Set<Int> {
  var found = Set<Int>(), to_visit: List<Int> = [later]
  while to_visit.pop() is some(visited) {
    for link in links {
      if link.later == visited and not found.has(link.earlier) {
        found.add(link.earlier)
        to_visit.push(link.earlier)
      }
    }
  }

  found
}

// The inspections that come after themselves, in order of their numbers.
pub fn in_circles(links: [Link]) -> List<Int> {
  linked = Set.of(links.map(link => link.earlier)).keys()
  linked.filter(it => all_before(links, it).has(it)).sorted()
}
