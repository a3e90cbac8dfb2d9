import ../rules/family { links_in }
import ../rules/helpers { canon_of, parent }

type Member = Int where 1 <= it <= 10

test "a couple stands side by side, centered over their children" {
  canon = canon_of([parent(1, 3), parent(2, 3), parent(1, 4), parent(2, 4), parent(1, 5)])
  tree = lay_out([1, 2, 3, 4, 5].map(n => PersonId(n)), links_in(canon))
  xs = [1, 2, 3, 4, 5].map(n => tree.spots[PersonId(n)].x)
  expect xs == [140, 268, 76, 204, 332]
  expect (tree.width, tree.height) == (408, 220)
}

test "everyone has a card of their own, below their parents" (pairs: List<(Member, Member)>) {
  canon = canon_of(pairs.first_items(14).map(((elder, child)) => parent(elder, child)))
  tree = lay_out(canon.characters.keys(), links_in(canon))
  expect tree.spots.size == 10
  for person, spot in tree.spots {
    expect card_width / 2 < spot.x < tree.width - card_width / 2
    expect tree.spots.all(
      (other, at) => other == person or at.y != spot.y or (at.x - spot.x).abs() > card_width
    )
  }

  for link in Family(links_in(canon)).without_loops().links {
    expect tree.spots[link.parent].y < tree.spots[link.child].y
  }
}
