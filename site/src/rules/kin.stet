// Finds the ways in which two people are related by blood.
import ./facts { FactId, PersonId }
import ./family { Family }
import ./questions { Kinship }

// This reaches great-grandparents and second cousins. Anything further is trivia.
pub const max_generations = 3

// A walk up to an ancestor and down again, which meets nobody twice.
pub data Route { people: List<PersonId>, links: List<FactId> = [], up: Int = 0 }

pub fn Route.end(self) -> PersonId { @people[@people.size - 1] }

pub fn Route.kinship(self) -> Kinship { Kinship { up: @up, down: @links.size - @up } }

fn Route.then(self, link: FactId, person: PersonId, up: Int) -> Route {
  Route { people: @people + [person], links: @links + [link], up }
}

fn Route.extensions(self, family: Family) -> List<Route> {
  var longer = List<Route>()
  if @kinship().down == 0 and @up < max_generations {
    for link in family.to_parents(@end()) {
      if not @people.has(link.parent) { longer.push(@then(link.id, link.parent, @up + 1)) }
    }
  }

  if @kinship().down < max_generations {
    for link in family.to_children(@end()) {
      if not @people.has(link.child) { longer.push(@then(link.id, link.child, @up)) }
    }
  }

  longer
}

// Every route from this person to a relative, shortest first.
pub fn routes_from(family: Family, person: PersonId) -> List<Route> {
  var routes = List<Route>()
  var longest = Route { people: [person] }.extensions(family)
  while not longest.is_empty() {
    routes.extend(longest)
    longest = longest.flat_map(route => route.extensions(family))
  }

  routes
}

// Dynasties intermarry, so there may be routes of several lengths to one relative.
pub fn closest_routes_from(family: Family, person: PersonId) -> List<Route> {
  var distances = Map<PersonId, Int>()
  var closest = List<Route>()
  for route in routes_from(family, person) {
    if distances.get_or_insert(route.end(), route.links.size) == route.links.size {
      closest.push(route)
    }
  }

  closest
}

pub fn Route.reversed(self) -> Route {
  Route { people: @people.reversed(), links: @links.reversed(), up: @kinship().down }
}

// The routes from `a` that end at `b`. It climbs from both, so it meets none of their other
// relatives.
pub fn routes_between(family: Family, a: PersonId, b: PersonId) -> List<Route> {
  descents = climbs_from(family, b).map(climb => climb.reversed())
  var routes = List<Route>()
  for climb in climbs_from(family, a) {
    for descent in descents {
      below = descent.people[1..]
      if descent.people[0] != climb.end() or below.any(it => climb.people.has(it)) { continue }
      routes.push(Route {
        ..climb,
        people: climb.people + below,
        links: climb.links + descent.links,
      })
    }
  }

  routes
}

// Every route up to an ancestor, and the one that stays where it is.
fn climbs_from(family: Family, person: PersonId) -> List<Route> {
  var climbs = [Route { people: [person] }].list(), next = 0
  while next < climbs.size and climbs[next].up < max_generations {
    climb = copy climbs[next]
    for link in family.to_parents(climb.end()) {
      if climb.people.has(link.parent) { continue }
      climbs.push(climb.then(link.id, link.parent, climb.up + 1))
    }

    next += 1
  }

  climbs
}

// Every closest route that uses the link down to `child`. One end of such a route is that child or
// a near descendant.
pub fn routes_through(family: Family, link: FactId, child: PersonId) -> List<Route> {
  var starts = Set.of([child])
  for route in routes_from(family, child) {
    if route.up == 0 and route.links.size < max_generations { starts.add(route.end()) }
  }

  var found = List<Route>()
  for start in starts {
    climbing = closest_routes_from(family, start).filter(route => route.links[..route.up].has(link))
    found.append(climbing)
  }

  found
}

// Someone with their relatives within two links, and the other parent of each descendant.
pub fn close_family(family: Family, person: PersonId) -> Set<PersonId> {
  near = routes_from(family, person).filter(route => route.links.size <= 2)
  var people = Set.of([person] + near.map(route => route.end()))
  for route in near {
    if route.up > 0 { continue }
    for link in family.to_parents(route.end()) { people.add(link.parent) }
  }

  people
}
