// Invents a dynasty from a seed, for anyone who already knows the sample by heart.
import random { Rng }
import ./canon { Canon, Character, Pronouns }
import ./facts { Fact, PersonId, Reign, Statement }

const openings: List<Text> = [
  "Al", "Ber", "Cael", "Dor", "El", "Fen", "Gar", "Hes", "Is", "Jor", "Kes", "Lor", "Mar", "Ner",
  "Os", "Per", "Quen", "Ros", "Sel", "Tam", "Ul", "Val", "Wyn", "Yr", "Zel",
]

const womens_endings: List<Text> = ["a", "wen", "ith", "ine", "ara", "eth", "issa", "ild"]
const mens_endings: List<Text> = ["ic", "an", "mund", "win", "old", "ard", "en", "us"]

const beasts: List<Text> = [
  "Otters", "Ravens", "Stags", "Wolves", "Moths", "Lynxes", "Adders", "Owls",
]

const lands: List<Text> = [
  "Thornmark", "Duskvale", "Ironfen", "Greywater", "Emberlund", "Farhollow",
]

data Member { id: PersonId, born: Int, died: Int, children: List<Int> = [] }

// `blood` has the founder, who is first, and their descendants. A member's children are positions
// in it.
type Dynasty { canon: Canon, rng: Rng, blood: List<Member> = [] }

// The dynasty has about `size` characters, and no contradictions.
pub fn invent(seed: Int, size: Int = 18) -> Canon {
  var rng = random.new(seed)
  realm = one_of(lands, edit rng)
  title = "The {one_of(beasts, edit rng)} of {realm}"
  founding = rng.between(100, 800)
  var dynasty = Dynasty { canon: Canon(title), rng }
  dynasty.blood.push(dynasty.add_member(founding, dynasty.any_pronouns()))
  var next = 0
  while dynasty.canon.characters.size < size {
    dynasty.raise_family(next)
    next += 1
  }

  dynasty.crown(realm)
  dynasty.canon
}

fn one_of(words: [Text], edit rng: Rng) -> Text { words[rng.below(words.size)] }

fn Dynasty.any_pronouns(edit self) -> Pronouns {
  if @rng.chance(0.5) { :she } else { :he }
}

fn Dynasty.state(edit self, statement: Statement) {
  _ = @canon.add_fact(Fact { statement }) catch _ { panic("nothing is stated twice") }
}

// Everyone lives to at least 45, and has their children before 40.
fn Dynasty.add_member(edit self, born: Int, pronouns: Pronouns) -> Member {
  name = @new_name(pronouns)
  id = @canon.add_character(Character { name, pronouns }) catch _ { panic("the name is new") }
  died = born + @rng.between(45, 84)
  @state(:born(id, born))
  @state(:died(id, died))
  Member { id, born, died }
}

// Each opening is used in turn, so that a small dynasty has no names that look alike.
fn Dynasty.new_name(edit self, pronouns: Pronouns) -> Text {
  taken = @canon.characters.map((_, character) => character.name)
  var choices = copy openings
  @rng.shuffle(edit choices)
  choices.sort_by(opening => taken.count(name => name.starts_with(opening)))
  name =
    choices[0] + one_of(if pronouns == :she { womens_endings } else { mens_endings }, edit @rng)
  namesakes = taken.count(other => other.cut(' ').0 == name)
  if namesakes == 0 { name } else { "{name} {namesakes + 1}" }
}

fn Dynasty.raise_family(edit self, position: Int) {
  member = copy @blood[position]
  pronouns: Pronouns = if @canon.characters[member.id].pronouns == :she { :he } else { :she }
  partner = @add_member(member.born + @rng.between(-3, 3), pronouns)
  var year = member.born + @rng.between(22, 26)
  for _ in 0..@rng.between(if position == 0 { 2 } else { 1 }, 2) {
    child = @add_member(year, @any_pronouns())
    @state(:parent(member.id, child.id))
    @state(:parent(partner.id, child.id))
    @blood[position].children.push(@blood.size)
    @blood.push(child)
    year += @rng.between(2, 6)
  }
}

// At each death, the throne goes to the first in the line of succession who is alive.
fn Dynasty.crown(edit self, realm: Str) {
  line = @succession(0)
  var from = line[0].born + @rng.between(20, 35)
  while line.first_where(member => member.born <= from < member.died) is some(heir) {
    @state(:reigned(Reign { ruler: heir.id, realm, from, until: heir.died }))
    from = heir.died
  }
}

fn Dynasty.succession(self, position: Int) -> List<Member> {
  [@blood[position]] + @blood[position].children.flat_map(child => @succession(child))
}
