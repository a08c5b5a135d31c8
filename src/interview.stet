// Decides what to ask about an item next. A question is asked only if its answer could change the
// remedies on offer, so the policy alone decides how long the interview is.
import json { Json }
import ./policy { Case, Condition, Packaging, Policy, Reason, Remedy, permits }

// What the customer has said about an item so far.
pub data Facts {
  reason: Reason? = none,
  condition: Condition? = none,
  packaging: Packaging? = none,
}

pub Facts is Json

pub type Topic = reason | condition | packaging
pub type Assessment = ask(Topic) | offer(List<Remedy>)

pub fn Facts.unanswered(self) -> List<Topic> {
  var topics = List<Topic>()
  if @reason is none { topics.push(:reason) }
  if @condition is none { topics.push(:condition) }
  if @packaging is none { topics.push(:packaging) }
  topics
}

// Whether what she has said leaves this case possible.
pub spec fn could_be(facts: Facts, case: Case) -> Bool {
  facts.reason == case.reason
    and (facts.condition is none or facts.condition == case.condition)
    and (facts.packaging is none or facts.packaging == case.packaging)
}

pub fn assess(terms: Policy, facts: Facts, age: Int) -> Assessment {
  // The offer is exactly what the policy allows, however she'd have answered the skipped questions.
  claim if result is :offer(remedies) {
    facts.reason is not none and every case: Case {
      if could_be(facts, case) and case.age == age {
        every remedy: Remedy { remedies.has(remedy) == permits(terms, case, remedy) }
      }
    }
  }

  // Nothing is asked twice, so the interview ends.
  claim if result is :ask(topic) {
    match topic {
      :reason => facts.reason is none
      :condition => facts.condition is none
      :packaging => facts.packaging is none
    }
  }

  reason = facts.reason else return :ask(:reason)

  // An unanswered question stands at any one answer, until it's found to matter.
  case = Case {
    reason,
    condition: facts.condition else :unused,
    packaging: facts.packaging else :sealed,
    age,
  }

  condition_can_matter = match facts.packaging {
    some(_) => condition_matters(terms, case)
    none => Packaging.all.any(packaging => condition_matters(terms, Case { ..case, packaging }))
  }

  if facts.condition is none and condition_can_matter { return :ask(:condition) }
  if facts.packaging is none and packaging_matters(terms, case) { return :ask(:packaging) }
  :offer(Remedy.all.filter(remedy => terms.allows(case, remedy)))
}

fn condition_matters(terms: Policy, case: Case) -> Bool {
  Condition.all.any(condition => remedies_differ(terms, case, Case { ..case, condition }))
}

fn packaging_matters(terms: Policy, case: Case) -> Bool {
  Packaging.all.any(packaging => remedies_differ(terms, case, Case { ..case, packaging }))
}

fn remedies_differ(terms: Policy, one: Case, other: Case) -> Bool {
  Remedy.all.any(remedy => terms.allows(one, remedy) != terms.allows(other, remedy))
}
