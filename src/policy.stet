// A shop's return policy, which says what may be done about an item that a customer sends back.
import json { Json }

// Why an item is coming back. It's priced as faulty if the shop is to blame.
pub table Reason     | is_fault: Bool {
  faulty             | true
  damaged_in_transit | true
  wrong_item         | true
  poor_fit           | false
  changed_mind       | false
}

// These two run from best to worst.
pub type Condition = unused | used | damaged
pub type Packaging = sealed | opened | missing

pub type Remedy = repair | exchange | credit | refund

pub type Days = Int where 0 <= it <= 36_500
pub type Choices<T> = List<T> where 1 <= it.size <= 10

// Allows `remedies` for an item that matches all of the other fields.
pub data Rule {
  reasons: Choices<Reason>,
  within_days: Days,
  conditions: Choices<Condition> = Condition.all,
  packaging: Choices<Packaging> = Packaging.all,
  remedies: Choices<Remedy>,
}

pub type Rules = List<Rule> where it.size <= 50

// An item is offered the remedies of every rule that it matches.
pub data Policy { rules: Rules }
pub Policy is Json

// All that a rule can look at. `age` is the number of days since delivery.
pub data Case { reason: Reason, condition: Condition, packaging: Packaging, age: Int }

pub fn Policy.allows(self, case: Case, remedy: Remedy) -> Bool {
  claim result == permits(self, case, remedy)

  // Nothing is allowed once every window has closed, or for a reason that no rule gives it for.
  claim if result {
    any rule in @rules { case.age <= rule.within_days }
  }

  claim if result {
    any rule in @rules { rule.reasons.has(case.reason) and rule.remedies.has(remedy) }
  }

  @rules.any(rule => {
    rule.reasons.has(case.reason)
      and case.age <= rule.within_days
      and rule.conditions.has(case.condition)
      and rule.packaging.has(case.packaging)
      and rule.remedies.has(remedy)
  })
}

// One rule has to give the remedy by itself, so a remedy can't borrow another rule's window.
pub spec fn permits(terms: Policy, case: Case, remedy: Remedy) -> Bool {
  any rule in terms.rules { rule.remedies.has(remedy) and not rules_out(rule, case) }
}

spec fn rules_out(rule: Rule, case: Case) -> Bool {
  case.age > rule.within_days
    or not rule.reasons.has(case.reason)
    or not rule.conditions.has(case.condition)
    or not rule.packaging.has(case.packaging)
}

// Waiting never earns her a remedy.
pub proof fn sooner_is_never_worse(terms: Policy, case: Case, remedy: Remedy, sooner: Int) {
  require sooner <= case.age, terms.allows(case, remedy)

  claim terms.allows(Case { ..case, age: sooner }, remedy)
}
