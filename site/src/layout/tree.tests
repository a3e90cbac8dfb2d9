import random
import ../rules/facts { FactId }
import ../rules/family { links_in }
import ../rules/helpers { canon_of, parent }
import ./tracing { Point, points_on, touches }

type Member = Int where 1 <= it <= 10

test "a couple stands side by side, centered over their children" {
  canon = canon_of([parent(1, 3), parent(2, 3), parent(1, 4), parent(2, 4), parent(1, 5)])
  tree = lay_out([1, 2, 3, 4, 5].map(n => PersonId(n)), links_in(canon))
  xs = [1, 2, 3, 4, 5].map(n => tree.spots[PersonId(n)].x)
  expect xs == [140, 268, 76, 204, 332]
  expect (tree.width, tree.height) == (408, 248)
}

test "someone who married in stays beside their partner, though they have another family" {
  canon = canon_of([parent(1, 2), parent(2, 4), parent(3, 4), parent(3, 5), parent(6, 5)])
  people = each([1, 2, 3, 4, 5, 6], [6, 5, 4, 3, 2, 1]).map(n => PersonId(n))
  tree = lay_out(people, links_in(canon))
  expect [2, 3, 6].map(n => tree.spots[PersonId(n)]) == [76, 204, 332].map(x => Spot { x, y: 156 })
}

test "everyone has a card of their own, below their parents" (pairs: List<(Member, Member)>) {
  canon = canon_of(pairs.first_items(14).map(((elder, child)) => parent(elder, child)))
  tree = lay_out(canon.characters.keys(), links_in(canon))
  expect tree.spots.size == 10
  for person, spot in tree.spots {
    expect card_width / 2 < spot.x < tree.width - card_width / 2
    expect tree.spots.all(
      (other, at) => other == person or at.y != spot.y or (at.x - spot.x).abs() > card_width
    )
  }

  for link in Family(links_in(canon)).without_loops().links {
    expect tree.spots[link.parent].y < tree.spots[link.child].y
  }
}

fn expect_true_lines(people: [PersonId], links: [Link]) {
  tree = lay_out(people, links)
  for link in Family(links).without_loops().links {
    points = points_on(tree.line(link))
    touched = tree.spots.filter((_, spot) => touches(points, spot)).keys()
    expect touched.sorted() == [link.parent, link.child].sorted()
    expect points.all(it => 0.0 < it.x < F64(tree.width) and 0.0 < it.y < F64(tree.height))
  }
}

test "whatever the links, a line outside a loop touches just its own two cards" (
  pairs: List<(Member, Member)>,
) {
  canon = canon_of(pairs.first_items(14).map(((elder, child)) => parent(elder, child)))
  expect_true_lines(canon.characters.keys(), links_in(canon))
}

// People marry in, marry their relatives and marry again, and nobody is their own ancestor.
fn tangled_family(seed: Int, size: Int) -> (List<PersonId>, List<Link>) {
  var rng = random.new(seed), links = List<Link>()
  for child in 1..size {
    parents = List.filled_by(rng.below(3), _ => rng.between(max(0, child - 12), child - 1))
    for elder in Set.of(parents) {
      links.push(Link { id: FactId(links.size), parent: PersonId(elder), child: PersonId(child) })
    }
  }

  var people = List.filled_by(size, i => PersonId(i))
  rng.shuffle(edit people)
  (people, links)
}

test "in a tangled family, each line touches just its own two cards" {
  set_time_limit(120s)
  seed = each(0..60)
  (people, links) = tangled_family(seed, 8 + seed / 2)
  expect_true_lines(people, links)
}

test "a wide family that intermarries isn't stretched into a thread" {
  var rng = random.new(1), links = List<Link>()
  for child in 50..500 {
    for elder in Set.of(List.filled_by(2, _ => child / 50 * 50 - 1 - rng.below(50))) {
      links.push(Link { id: FactId(links.size), parent: PersonId(elder), child: PersonId(child) })
    }
  }

  tree = lay_out(List.filled_by(500, i => PersonId(i)), links)
  expect tree.height < tree.width * 5 / 4
}

// The squares, two pixels wide, that a line passes through.
fn squares_under(points: [Point]) -> Set<(Int, Int)> {
  Set.of(points.filter_map(it => (try (it.x / 2.0).to_int(), try (it.y / 2.0).to_int())))
}

test "the lines of separate families may cross, but never run together" {
  set_time_limit(120s)
  seed = each(0..200)
  (people, links) = tangled_family(seed, 8 + seed % 50)
  family = Family(links)
  tree = lay_out(people, links)
  traced = links.map(link => squares_under(points_on(tree.line(link))))
  for i, a in links {
    for j, b in links[..i] {
      parents = family.to_parents(a.child).map(link => link.parent)
      if family.to_parents(b.child).any(link => parents.has(link.parent)) { continue }
      shared = traced[i].keys().count(square => traced[j].has(square))
      expect 2 * shared < card_width / 2
    }
  }
}
