// Draws a family tree. Each line is one fact, and so is each dot, in the color of its status.
import ../layout/lettering { is_shortened, lettering_of }
import ../layout/tree { Spot, card_height, card_width, lay_out }
import ../rules/canon { Canon }
import ../rules/facts { FactId, PersonId, Statement }
import ../rules/family { Link }
import ../rules/status { Status }

const line_height = 14
const dots_on_a_card = 7

// A character's dates and dots share a footer, and their name is centered in the room above it.
const footer_height = 28
const footer_top = card_height - footer_height
const detail_baseline = footer_top + 7
const dots_middle = footer_top + 17

pub view FamilyTree(
  canon: Canon,
  people: List<PersonId>,
  links: List<Link>,
  card: view(PersonId),
  statuses: Map<FactId, Status>,
) {
  live layout = lay_out(people, links)

  <svg
    class="tree"
    viewBox="0 0 {@layout.width} {@layout.height}"
    style.max-width="{@layout.width}px"
  >
    for link in links key link.id {
      <path
        class="line {(statuses.get(link.id) else :unseen).name}"
        data-link="{canon.name(link.parent)} to {canon.name(link.child)}"
        d={@layout.line(link)}
      />
    }
    for person, spot in @layout.spots key person {
      <g transform="translate({spot.x} {spot.y})">card(person)</g>
    }
  </svg>
}

pub view Plaque(name: Str, detail: Str? = none, is_marked: Bool = false) {
  live lettering = lettering_of(name)
  live middle = (if detail is none { card_height } else { footer_top }) / 2

  // In a verdict a plaque stands alone, so it needs a tooltip of its own.
  <g data-tip={tip_for(name)}>
    <rect
      class.marked={is_marked}
      x={-card_width / 2}
      width={card_width}
      height={card_height}
      rx="9"
    />
    <text class="name" font-size={@lettering.size}>
      for i, line in @lettering.lines key i {
        <tspan
          x="0"
          y={@middle + 6 + (2 * i + 1 - @lettering.lines.size) * line_height / 2}
          textLength={line.length}
          lengthAdjust="spacingAndGlyphs"
        >
          {line.text}
        </tspan>
      }
    </text>
    if detail is some(words) { <text class="detail" y={detail_baseline}>{words}</text> }
  </g>
}

// A card that opens its character.
pub view CharacterCard(
  canon: Canon,
  person: PersonId,
  statuses: Map<FactId, Status>,
  is_selected: Bool,
  on.select,
) {
  live own = canon.facts.filter(
    (_, it) => it.statement.subject() == person and it.statement is not :parent(_, _)
  )
  live dots = @own.keys().first_items(dots_on_a_card).map(id => statuses.get(id) else :unseen)
  live is_ruler = @own.any((_, fact) => fact.statement is :reigned(_))

  // The plaque's tooltip is given again here, since this is what takes the keyboard's focus, and
  // the crown and dots are outside the plaque.
  <g
    class="person"
    class.ruler={@is_ruler}
    role="button"
    tabindex="0"
    aria-label={canon.name(person)}
    data-tip={tip_for(canon.name(person))}
    aria-pressed={is_selected}
    on.click={on.select()}
    on.keydown.enter={on.select()}
    on.keydown.space.prevent={on.select()}
  >
    <Plaque name={canon.name(person)} detail={dates(@own.map((_, fact) => fact.statement))}/>
    if @is_ruler {
      <path class="crown" d="M-50 5 l-2 -14 l6 5 l4 -8 l4 8 l6 -5 l-2 14 z"/>
    }
    for i, status in @dots key i {
      <circle
        class="dot {status.name}"
        cx={i * 11 - (@dots.size - 1) * 11 / 2}
        cy={dots_middle}
        r="3.5"
      />
    }
  </g>
}

fn tip_for(name: Str) -> Text? {
  if is_shortened(name) { name } else { none }
}

// A year that the canon gives in two ways is shown as a question mark.
fn dates(statements: [Statement]) -> Text {
  births = statements.filter_map(it => if it is :born(_, year) { "{year}" } else { none })
  deaths = statements.filter_map(it => if it is :died(_, year) { "{year}" } else { none })
  match (sole(births), sole(deaths)) {
    (some(birth), some(death)) => "{birth} – {death}"
    (some(birth), none) => "born {birth}"
    (none, some(death)) => "died {death}"
    (none, none) => ""
  }
}

fn sole(years: [Text]) -> Text? {
  if years.size > 1 { "?" } else { years.first() }
}
