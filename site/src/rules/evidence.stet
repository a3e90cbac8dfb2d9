// The part of the canon that questions may rest on: the facts that nothing contradicts.
import ./canon { Canon }
import ./contradictions {
  Contradiction, blames_pairs, blames_triples, contradictions_in, is_blamed,
}
import ./facts { FactId, Statement }
import ./family { Family, Link, links_in }

pub type Evidence {
  pub readonly canon: Canon,
  // This has every link that was entered, including those that are contradicted.
  pub readonly family: Family,
  pub readonly contradictions: List<Contradiction>,
  pub readonly sound: Map<FactId, Statement>,
}
  claim blames_pairs(@canon, @contradictions) and blames_triples(@canon, @contradictions)
  claim every id, fact in @canon.facts {
    if fact.statement is :parent(parent, child) {
      @family.to_parents(child).has(Link { id, parent, child })
    }
  }
  claim every id, statement in @sound {
    @canon.statement(id) == statement and not is_blamed(@contradictions, id)
  }

pub fn Evidence.new(canon: Canon) -> Evidence {
  claim identical(result.canon, canon)

  // Nothing is set aside without a contradiction to show for it.
  claim every id, _ in canon.facts { result.sound.has(id) or is_blamed(result.contradictions, id) }

  contradictions = contradictions_in(canon)
  var sound = Map<FactId, Statement>()
  for id, fact in canon.facts {
    if not is_blamed(contradictions, id) { sound[id] = fact.statement }
  }

  Evidence { canon, family: Family(links_in(canon)), contradictions, sound }
}

// These say what mustn't happen without using the rules in contradictions.stet.
pub proof fn sound_facts_have_no_rival(evidence: Evidence, id: FactId, other: FactId) {
  require evidence.sound.has(id) and evidence.canon.facts.has(other)

  // Nobody is drilled on a year of birth or death that the canon also gives differently.
  claim match (evidence.sound[id], evidence.canon.facts[other].statement) {
    (:born(a, year), :born(b, rival)) | (:died(a, year), :died(b, rival)) => a != b or year == rival
    // Nor on a reign that someone else is said to have interrupted.
    (:reigned(reign), :reigned(rival)) => {
      reign == rival or reign.realm != rival.realm or every year: Int {
        not (reign.from < year < reign.end() and rival.from <= year <= rival.end())
      }
    }
    else => true
  }
}
