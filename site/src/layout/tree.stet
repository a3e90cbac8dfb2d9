// Lays out a family tree: a row for each generation, with partners side by side over their
// children. A line only moves sideways between rows, and passes a row in a lane of its own, so it
// meets no cards but its own two.
import ../rules/facts { FactId, PersonId }
import ../rules/family { Family, Link }

pub const card_width = 112
pub const card_height = 72

const column_pitch = 128
const lane_pitch = 24
const least_gap = 64
const margin = 20

// A gap between rows is a pixel deep for each of these that a line goes across.
const flattest_slope = 5

// A line leaves its parent straight down, and comes straight down past the crowns to its child.
const below_cards = 6
const above_cards = 14

// A child's lines keep a little apart, so that each can show its own color. The outermost arrive
// this far from the middle of the card, and a couple's run this far either side of one course.
const spread = 8
const couple_spread = 2

// A couple's lines meet this far below where they turn.
const meeting_depth = 16

// However tall a curve is, it's pulled straight down from each end by no more than this.
const longest_bend = 24

// The middle of a card's top edge.
pub data Spot { x: Int, y: Int }

// Where a line runs straight down, past the rows between its parent's and its child's.
data Lane { x: Int, top: Int, bottom: Int }

pub type Tree {
  pub readonly spots: Map<PersonId, Spot>,
  lanes: Map<FactId, Lane>,
  // The links in loops are here too. They place nobody, but they're still drawn.
  family: Family,
  pub readonly width: Int,
  pub readonly height: Int,
}

// Each child hangs under one parent. A partner who has no parents in the tree stands beside them.
// `below` has the links to those children, and any others that need a lane.
data Household { members: List<PersonId>, below: List<Link> = [] }

type Occupant = card(PersonId) | lane(Link)

// `placed` has the middle of each card and lane.
type Planter {
  family: Family,
  rows: Map<PersonId, Int>,
  households: Map<PersonId, Household>,
  placed: List<(Occupant, Int)> = [],
  first_free: Map<Int, Int> = Map(),
}

// Siblings appear in the order of `people`.
pub fn lay_out(people: [PersonId], links: [Link]) -> Tree {
  whole = Family(links)
  family = whole.without_loops()
  rows = generations(people, family)
  var planter = Planter { family, rows, households: households(people, family, rows) }
  for head in planter.households.keys() {
    if family.to_parents(head).is_empty() { _ = planter.plant(head) }
  }

  left = margin - (column_pitch - card_width) / 2
  width = (planter.first_free.values().max() else 0) + 2 * left
  tops = planter.row_tops(width)
  var spots = Map<PersonId, Spot>(), lanes = Map<FactId, Lane>()
  for (occupant, x) in planter.placed {
    (first, last) = planter.rows_of(occupant)
    match occupant {
      :card(person) => spots[person] = Spot { x: left + x, y: tops[first] }
      :lane(link) => {
        lanes[link.id] = Lane { x: left + x, top: tops[first], bottom: tops[last] + card_height }
      }
    }
  }

  Tree { spots, lanes, family: whole, width, height: (tops.max() else 0) + card_height + margin }
}

// Children are below their parents, and parents are as close above their children as they can be.
fn generations(people: [PersonId], family: Family) -> Map<PersonId, Int> {
  var rows = Map<PersonId, Int>()
  for person in people {
    if rows.has(person) { continue }
    for relative, row in rows_around(person, family) { rows[relative] = row }
  }

  var has_moved = true
  while has_moved {
    has_moved = false
    for person in people {
      below = family.to_parents(person).map(link => rows[link.parent] + 1).max() else 0
      above = family.to_children(person).map(link => rows[link.child] - 1).min() else 0
      if max(below, above) > rows[person] { (rows[person], has_moved) = (max(below, above), true) }
    }
  }

  rows
}

// A first guess for everyone who's connected to this person, which puts partners in the same row.
fn rows_around(person: PersonId, family: Family) -> Map<PersonId, Int> {
  var rows = Map.of_pairs([(person, 0)]), next = 0
  while next < rows.size {
    (reached, row) = (rows.key_at(next), rows.value_at(next))
    for link in family.to_parents(reached) { _ = rows.get_or_insert(link.parent, row - 1) }
    for link in family.to_children(reached) { _ = rows.get_or_insert(link.child, row + 1) }
    next += 1
  }

  top = rows.values().min() else 0
  Map.of(rows.keys(), relative => (relative, rows[relative] - top))
}

fn households(
  people: [PersonId],
  family: Family,
  rows: Map<PersonId, Int>,
) -> Map<PersonId, Household> {
  var found = Map.of(people, person => (person, Household { members: [person] }))
  for child in people {
    for link in family.to_parents(child) {
      if main_parent(family, child) == link.parent or needs_lane(rows, link) {
        found[link.parent].below.push(link)
      }
    }
  }

  var heads = Map.of(people, person => (person, person))
  for person in people {
    if not family.to_parents(person).is_empty() { continue }
    partners = family.to_children(person).filter_map(link => main_parent(family, link.child))
    partner =
      partners.first_where(it => heads[it] != person and rows[it] == rows[person]) else continue
    (head, joining) = (heads[partner], copy found[person])
    for member in joining.members { heads[member] = head }
    found[head].take_in(joining, partner)
    found.retain((other, _) => other != person)
  }

  found
}

// They join at whichever end is nearer to the partner.
fn Household.take_in(edit self, joining: Household, partner: PersonId) {
  self = if 2 * (@members.find(partner) else 0) + 1 < @members.size {
    Household { members: joining.members.reversed() + @members, below: joining.below + @below }
  } else {
    Household { members: @members + joining.members, below: @below + joining.below }
  }
}

// The parent who was born into the family, rather than married into it.
fn main_parent(family: Family, child: PersonId) -> PersonId? {
  links = family.to_parents(child)
  links.min_by(link => (family.to_parents(link.parent).is_empty(), link.parent))?.parent
}

fn needs_lane(rows: Map<PersonId, Int>, link: Link) -> Bool {
  rows[link.child] > rows[link.parent] + 1
}

// Places a household and all below it, as far left as they fit. Returns where its head stands.
fn Planter.plant(edit self, head: PersonId) -> Int {
  Household { members, below } = copy @households[head]
  first_descendant = @placed.size
  var xs = List<Int>()
  for link in below { xs.push(@plant_link(link)) }

  free = @leftmost(:card(head))
  centered = match (xs.min(), xs.max()) {
    (some(low), some(high)) => (low + high - (members.size - 1) * column_pitch) / 2
    else => free
  }

  if centered < free { @shift(first_descendant, free - centered) }
  left = max(centered, free)
  for i, member in members { @place(:card(member), left + i * column_pitch) }
  left + (members.find(head) else 0) * column_pitch
}

// Places the link's child, if they hang from it, and any lane. Returns where its line first leads.
fn Planter.plant_link(edit self, link: Link) -> Int {
  // With no lane, it's only below its household because the child hangs from it.
  if not needs_lane(@rows, link) { return @plant(link.child) }
  child = if main_parent(@family, link.child) == link.parent { @plant(link.child) } else { none }

  // The lane is over its child if there's room, and otherwise as far left as it fits.
  free = @leftmost(:lane(link))
  x = if child is some(under) { max(under, free) } else { free }
  @place(:lane(link), x)
  x
}

// The first and last row that it takes room in.
fn Planter.rows_of(self, occupant: Occupant) -> (Int, Int) {
  match occupant {
    :card(person) => (@rows[person], @rows[person])
    :lane(link) => (@rows[link.parent] + 1, @rows[link.child] - 1)
  }
}

fn Occupant.half_pitch(self) -> Int {
  (if self is :card(_) { column_pitch } else { lane_pitch }) / 2
}

fn Planter.leftmost(self, occupant: Occupant) -> Int {
  (first, last) = @rows_of(occupant)
  var free = 0
  for row in first..=last { free = max(free, @first_free.get(row) else 0) }
  free + occupant.half_pitch()
}

fn Planter.place(edit self, occupant: Occupant, x: Int) {
  @placed.push((occupant, x))
  @reserve(occupant, x)
}

fn Planter.reserve(edit self, occupant: Occupant, x: Int) {
  (first, last) = @rows_of(occupant)
  for row in first..=last {
    edit free = @first_free.get_or_insert(row, 0)
    free = max(free, x + occupant.half_pitch())
  }
}

fn Planter.shift(edit self, from: Int, distance: Int) {
  for i in from..@placed.size {
    @placed[i].1 += distance
    (occupant, x) = copy @placed[i]
    @reserve(occupant, x)
  }
}

// Lines that lay almost flat would run together, so a gap deepens with its longest line. But a
// large tree isn't made much taller than it's wide, or it would shrink to nothing in its frame.
fn Planter.row_tops(self, width: Int) -> List<Int> {
  xs = Map.of(@placed, it => it)
  var gaps = List.filled(@rows.values().max() else 0, least_gap)
  deepest = max(6 * least_gap, width / max(1, gaps.size))
  for link in @family.links {
    (from, to) = (xs[:card(link.parent)], xs[:card(link.child)])
    turn = xs.get(:lane(link)) else from
    for (row, across) in [(@rows[link.parent], turn - from), (@rows[link.child] - 1, to - turn)] {
      gaps[row] = max(gaps[row], min(across.abs() / flattest_slope, deepest))
    }
  }

  var tops: List<Int> = [margin]
  for row, gap in gaps { tops.push(tops[row] + card_height + gap) }
  tops
}

// An SVG path for a link.
pub fn Tree.line(self, link: Link) -> Text { "{@first_stretch(link)} {@last_stretch(link)}" }

// From the parent's card, and down any lane, to the line's last turn.
fn Tree.first_stretch(self, link: Link) -> Text {
  from = @spots[link.parent]
  top = from.y + card_height + below_cards
  stub = "M{from.x} {from.y + card_height} L{from.x} {top}"
  lane = @lanes.get(link.id) else return stub
  (x, y) = @last_turn(link)
  "{stub} {curve(from.x, top, x, lane.top - above_cards)} L{x} {y}"
}

// Where a link's line sets out on its last stretch, to the child.
fn Tree.last_turn(self, link: Link) -> (Int, Int) {
  if @lanes.get(link.id) is some(lane) { return (lane.x, lane.bottom + below_cards) }
  (@spots[link.parent].x, @spots[link.parent].y + card_height + below_cards)
}

fn Tree.last_stretch(self, link: Link) -> Text {
  ((x, y), to) = (@last_turn(link), @spots[link.child])
  arriving = @family.to_parents(link.child)
  turns = arriving.map(other => @last_turn(other).0)

  // Its place among the child's lines, from the middle: -1 or 1 of two, and -2, 0 or 2 of three.
  side = 2 * turns.count(other => other < x) - (turns.size - 1)
  if @are_from_couple(arriving) {
    return joined(x, y, turns.sum() / 2, to, side * couple_spread)
  }

  end = to.x + side * spread / max(1, turns.size - 1)
  "{curve(x, y, end, to.y - above_cards)} L{end} {to.y}"
}

// Whether these are the links of two parents who stand side by side, and need no lane.
fn Tree.are_from_couple(self, links: [Link]) -> Bool {
  [first, second] = links else return false
  (a, b) = (@spots[first.parent], @spots[second.parent])
  a.y == b.y and (a.x - b.x).abs() == column_pitch and not links.any(it => @lanes.has(it.id))
}

// A couple's lines meet in the middle, and go on to the child together, each `aside` of the course.
fn joined(x: Int, y: Int, middle: Int, to: Spot, aside: Int) -> Text {
  (meeting_x, meeting_y, end) = (middle + aside, y + meeting_depth, to.x + aside)

  // Being aside doesn't part them where they run across, so the one behind passes lower.
  sag = if to.x < middle { aside } else { -aside }
  "{curve(x, y, meeting_x, meeting_y)} "
    + "{curve(meeting_x, meeting_y, end, to.y - above_cards, sag: sag)} L{end} {to.y}"
}

// It leaves and arrives heading down, and stays between its ends, since each bend is less than its
// height. `sag` lowers its middle.
fn curve(x1: Int, y1: Int, x2: Int, y2: Int, sag: Int = 0) -> Text {
  bend = min((y2 - y1).abs() * 3 / 4, longest_bend)
  "C{x1} {y1 + bend + sag} {x2} {y2 - bend + sag} {x2} {y2}"
}
