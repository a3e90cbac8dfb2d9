// What the page says about each fact: whether it's in use, and how well it's remembered.
import ./evidence { Evidence }
import ./facts { FactId }
import ./notebook { Notebook }

pub table Status | label: Str {
  held           | "Known"
  due            | "Due"
  weak           | "Weak"
  revised        | "Revised"
  contradicted   | "Contradicted"
  unseen         | "Not yet asked"
}

pub fn statuses_of(evidence: Evidence, notebook: Notebook, now: Moment) -> Map<FactId, Status> {
  Map.of(evidence.canon.facts.keys(), id => {
    status: Status = match notebook.standing(id, now) {
      _ if not evidence.sound.has(id) => :contradicted
      :held => :held
      :due => :due
      :weak => :weak
      :revised => :revised
      :unseen => :unseen
    }

    (id, status)
  })
}
