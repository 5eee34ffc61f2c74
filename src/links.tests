fn links_of(pairs: [(Int, Int)]) -> List<Link> {
  pairs.map(((later, earlier)) => Link { later, earlier })
}

test "links are followed through any others, whatever order they were made in" {
  diamond = links_of([(2, 1), (5, 4), (3, 1), (4, 3), (4, 2), (6, 1)])
  expect all_before(diamond, 5) == Set.of([1, 2, 3, 4])
  expect all_before(diamond, 1).is_empty() and all_before([], 1).is_empty()
  expect in_circles(diamond) == []
  expect in_circles(diamond + links_of([(1, 4)])) == [1, 2, 3, 4]
  expect in_circles(diamond + links_of([(3, 3)])) == [3]
}
