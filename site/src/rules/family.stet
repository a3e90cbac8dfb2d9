// The canon's parents and children, indexed for walking up and down the tree.
import ./canon { Canon }
import ./facts { FactId, PersonId }

pub data Link { id: FactId, parent: PersonId, child: PersonId }

pub type Family {
  pub readonly links: List<Link>,
  by_child: Map<PersonId, List<Link>>,
  by_parent: Map<PersonId, List<Link>>,
}

pub fn Family.new(links: [Link]) -> Family {
  Family {
    links,
    by_child: links.group_by(link => link.child),
    by_parent: links.group_by(link => link.parent),
  }
}

pub fn links_in(canon: Canon) -> List<Link> {
  canon.facts.filter_map((id, fact) => {
    :parent(parent, child) = fact.statement else return none
    Link { id, parent, child }
  })
}

pub fn Family.to_parents(self, child: PersonId) -> List<Link> { @by_child.get(child) else [] }

pub fn Family.to_children(self, parent: PersonId) -> List<Link> { @by_parent.get(parent) else [] }

// The fewest links that lead down from `elder` to `heir`, in that order.
pub fn Family.descent(self, elder: PersonId, heir: PersonId) -> List<Link>? {
  var lines = Map<PersonId, List<Link>>.of_pairs([(heir, [])])
  var next = 0
  while next < lines.size and not lines.has(elder) {
    for link in @to_parents(lines.key_at(next)) {
      if not lines.has(link.parent) { lines[link.parent] = [link] + lines.value_at(next) }
    }

    next += 1
  }

  lines.get(elder)
}

// Someone and all of their descendants.
pub fn Family.line_of(self, founder: PersonId) -> Set<PersonId> {
  claim result.has(founder)
  claim every person in result {
    every link in @to_children(person) { result.has(link.child) }
  }

  var line = Set.of([founder]), next = 0
  while next < line.size {
    // The children of those who have been passed are in the line.
    invariant 0 <= next <= line.size and line.has(founder)
    invariant every at in 0..next {
      every link in @to_children(line.key_at(at)) { line.has(link.child) }
    }

    spec before = line
    links = @to_children(line.key_at(next))
    for at, link in links {
      invariant line.size >= before.size
      invariant every i in 0..before.size { line.key_at(i) == before.key_at(i) }
      invariant every done in links[..at] { line.has(done.child) }

      line.add(link.child)
    }

    next += 1
  }

  line
}

// The same family without the links that would make someone their own ancestor.
pub fn Family.without_loops(self) -> Family {
  Family(@links.filter(link => @descent(link.child, link.parent) is none))
}
