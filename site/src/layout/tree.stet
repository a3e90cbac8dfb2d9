// Lays out a family tree: a row for each generation, with partners side by side over their
// children.
import ../rules/facts { PersonId }
import ../rules/family { Family, Link }

pub const card_width = 112
pub const card_height = 64

const column_pitch = 128
const row_pitch = 116
const margin = 20

// The middle of a card's top edge.
pub data Spot { x: Int, y: Int }

pub data Tree { spots: Map<PersonId, Spot>, width: Int, height: Int }

// Each child hangs under one parent. A partner who has no parents in the tree stands beside them.
data Household { members: List<PersonId>, children: List<PersonId> = [] }

type Planter {
  rows: Map<PersonId, Int>,
  households: Map<PersonId, Household>,
  placed: List<(PersonId, Int)> = [],
  first_free: Map<Int, Int> = Map(),
}

// Siblings appear in the order of `people`.
pub fn lay_out(people: [PersonId], links: [Link]) -> Tree {
  family = Family(links).without_loops()
  rows = generations(people, family)
  var planter = Planter { rows, households: households(people, family, rows) }
  for head in planter.households.keys() {
    if family.to_parents(head).is_empty() { _ = planter.plant(head) }
  }

  spots = Map.of(planter.placed, ((person, x)) => {
    (person, Spot { x: margin + card_width / 2 + x, y: margin + rows[person] * row_pitch })
  })

  width = (spots.map((_, spot) => spot.x).max() else 0) + card_width / 2 + margin
  Tree {
    spots,
    width,
    height: (spots.map((_, spot) => spot.y).max() else 0) + card_height + margin,
  }
}

// Children are below their parents, and parents are as close above their children as they can be.
fn generations(people: [PersonId], family: Family) -> Map<PersonId, Int> {
  var rows = Map.of(people, person => (person, 0))
  var has_moved = true
  while has_moved {
    has_moved = false
    for person in people {
      below = family.to_parents(person).map(link => rows[link.parent] + 1).max() else 0
      above = family.to_children(person).map(link => rows[link.child] - 1).min() else 0
      if max(below, above) > rows[person] { (rows[person], has_moved) = (max(below, above), true) }
    }
  }

  rows
}

fn households(
  people: [PersonId],
  family: Family,
  rows: Map<PersonId, Int>,
) -> Map<PersonId, Household> {
  var found = Map.of(people, person => (person, Household { members: [person] }))
  for child in people {
    if main_parent(family, child) is some(parent) { found[parent].children.push(child) }
  }

  for person in people {
    if not family.to_parents(person).is_empty() or not found[person].children.is_empty() {
      continue
    }

    partners = family.to_children(person).filter_map(link => main_parent(family, link.child))
    partner = partners.first_where(other => rows[other] == rows[person]) else continue
    edit members = found[partner].members
    members.insert(if members.size % 2 == 0 { 0 } else { members.size }, person)
    found.retain((head, _) => head != person)
  }

  found
}

// The parent who was born into the family, rather than married into it.
fn main_parent(family: Family, child: PersonId) -> PersonId? {
  links = family.to_parents(child)
  links.min_by(link => (family.to_parents(link.parent).is_empty(), link.parent))?.parent
}

// Places a household and all below it, as far left as they fit. Returns where its head stands.
fn Planter.plant(edit self, head: PersonId) -> Int {
  Household { members, children } = copy @households[head]
  first_descendant = @placed.size
  var xs = List<Int>()
  for child in children { xs.push(@plant(child)) }

  free = @first_free.get(@rows[head]) else 0
  centered = match (xs.min(), xs.max()) {
    (some(low), some(high)) => (low + high - (members.size - 1) * column_pitch) / 2
    else => free
  }

  if centered < free { @shift(first_descendant, free - centered) }
  left = max(centered, free)
  for i, member in members { @placed.push((member, left + i * column_pitch)) }
  @first_free[@rows[head]] = left + members.size * column_pitch
  left + (members.find(head) else 0) * column_pitch
}

fn Planter.shift(edit self, from: Int, distance: Int) {
  for i in from..@placed.size {
    @placed[i].1 += distance
    (person, x) = @placed[i]
    edit free = @first_free[@rows[person]]
    free = max(free, x + column_pitch)
  }
}

// An SVG path for a link. Two parents' lines meet halfway, and go on to the child together.
pub fn Tree.line(self, link: Link, links: [Link]) -> Text {
  (from, to) = (@spots[link.parent], @spots[link.child])
  beside = links.filter(other => other.child == link.child and @spots[other.parent].y == from.y)
  middle = beside.sum(other => @spots[other.parent].x) / beside.size
  top = from.y + card_height
  if beside.size == 1 { return "M{from.x} {top} {curve(from.x, top, to.x, to.y)}" }

  // They keep a little apart, so that each can show its own color.
  aside = if from.x < middle { -2 } else { 2 }
  (x, y) = (middle + aside, top + 18)
  drop = if to.x < middle { aside } else { -aside }
  "M{from.x} {top} {curve(from.x, top, x, y)} {curve(x, y, to.x + aside, to.y, drop: drop)}"
}

fn curve(x1: Int, y1: Int, x2: Int, y2: Int, drop: Int = 0) -> Text {
  bend = (y2 - y1).abs() * 3 / 4
  "C{x1} {y1 + bend + drop} {x2} {y2 - bend + drop} {x2} {y2}"
}
