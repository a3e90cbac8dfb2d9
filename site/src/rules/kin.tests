import random
import ./family { links_in }
import ./helpers { canon_of, parent }

test "climbing from both ends finds the same routes as walking from one" {
  var rng = random.new(each(0..100))
  links = List.filled_by(10, _ => parent(rng.between(1, 7), rng.between(2, 8)))
  family = Family(links_in(canon_of(links)))
  (a, b) = (PersonId(rng.between(1, 4)), PersonId(rng.between(5, 8)))
  walked = routes_from(family, a).filter(route => route.end() == b)
  expect Set.of(routes_between(family, a, b)) == Set.of(walked)
}
