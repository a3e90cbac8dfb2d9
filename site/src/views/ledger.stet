// Every fact in one table, under the contradictions that need settling.
import fields
import icons { Icon }
import extra/data_table { DataTable }
import ../desk
import ../editing
import ../rules/contradictions { Contradiction }
import ../rules/drafts { FactDraft, kind_of }
import ../rules/facts { FactId }
import ../rules/focus { Scope }
import ../rules/wording { complaint, sentence }
import ./fact_row { FactButtons, FactRow }
import ./focus_bar { Narrowing }
import ./frame { Frame }

// One mistake can clash with many facts, so the rest wait until these are settled.
const most_contradictions = 12

data Entry { id: Int, fact: Text, kind: Text, year: Int?, source: Text, status: Text }
Entry is fields.Fields

const columns: List<data_table.Column> = [
  data_table.column("fact", "Fact"),
  data_table.column("kind", "Kind", filter: true),
  data_table.column("year", "Year", numeric: true),
  data_table.column("source", "Source", filter: true),
  data_table.column("status", "Status", filter: true),
  data_table.actions_column("Actions", width: 80),
]

view Ledger() at "/facts" in Frame {
  var is_narrowed = false

  live scope: Scope = if @is_narrowed { desk.scope } else { :whole }
  live contradictions = desk.evidence.contradictions.filter(found => @scope.meets(found.facts))
  live entries = desk.canon.facts.filter((id, _) => @scope.has(id)).map((id, fact) => Entry {
    id: Int(id),
    fact: sentence(desk.canon, fact.statement),
    kind: kind_of(fact.statement).label,
    year: fact.statement.year().map(year => Int(year)),
    source: fact.source,
    status: desk.statuses[id].label,
  })

  live table = data_table.table(@entries, entry => "{entry.id}", columns)

  <title>"Facts · {desk.canon.title}"</title>
  <header>
    <hgroup>
      <h1>"Facts"</h1>
      <p>"Every question is worked out from these, and from nothing else."</p>
    </hgroup>
    <button class="primary" on.click={editing.open(:fact(FactDraft {}))}>
      <Icon name={icons.plus}/>"Add a fact"
    </button>
  </header>
  <Narrowing is_narrowed={edit @is_narrowed}/>
  if not @contradictions.is_empty() {
    <Contradictions found={@contradictions}/>
  }
  <div class="sheet entries">
    if @entries.is_empty() and @scope is :only(_) {
      <p class="empty">"The focus has no facts."</p>
    } else if @entries.is_empty() {
      <p class="empty">"There are no facts yet. Add a birth, a death, a parent or a reign."</p>
    } else {
      <DataTable table={@table} label="Facts">
        view cell(entry, field) {
          <Cell entry={entry} field={field} text={@table.cell_text(entry, field)}/>
        }
      </DataTable>
    }
  </div>
}

view Cell(entry: Entry, field: Str, text: Str) {
  match field {
    "fact" => <span class="sentence">{text}</span>
    "year" => if entry.year is some(year) { "{year}" }
    "status" => <span class="tag {desk.statuses[FactId(entry.id)].name}">{text}</span>
    "kind" | "source" => <span class="muted">{text}</span>
    else => <FactButtons id={FactId(entry.id)} words={entry.fact}/>
  }
}

view Contradictions(found: List<Contradiction>) {
  // A large loop is many contradictions, which would crowd out the dates that are waiting on it.
  live listed = found.sorted_by(it => it.flaw != :unchecked).first_items(most_contradictions).list()

  <div class="note contradicted disputes">
    <h2>{found.size.with_noun("contradiction", "contradictions")}</h2>
    <p>"No question uses these facts until they agree. Revise or strike whichever is wrong."</p>
    <div class="cases">
      for i, contradiction in @listed key i {
        <div class="sheet case">
          <h3>{complaint(contradiction.flaw)}</h3>
          if contradiction.flaw == :unchecked {
            <p>
              "These dates may be right, but they can’t be checked while someone is their own ancestor. They keep their progress."
            </p>
          }
          <ul class="facts">
            for id in contradiction.facts key id { <FactRow id={id}/> }
          </ul>
        </div>
      }
    </div>
    if found.size > most_contradictions {
      <p>"The other {found.size - most_contradictions} will show as these are settled."</p>
    }
  </div>
}
