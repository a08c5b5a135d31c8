// A request to go beyond the policy for one item, and an agent's answer to it.
import json { Json }
import ./interview { Facts }
import ./policy { Condition, Packaging, Remedy }

pub type Note = Text
  where it.size <= 500 and not it.is_blank(), "must be 1 to 500 bytes, and not blank"

// With `keeps_discount`, the item is priced as if it were faulty. An exception never names an
// amount, so it can't take an order past what was paid.
pub data Plea { remedy: Remedy, keeps_discount: Bool = false, note: Note }
pub Plea is Json

pub data Decision { is_approved: Bool, note: Note, by: Text, at: Moment }
pub Decision is Json

// `facts` are what the customer had said when she asked. A new exception has all three, but one
// that an earlier version saved may not.
pub data Exception { plea: Plea, facts: Facts, by: Text, at: Moment, decision: Decision? = none }

// An exception is about what the agent was told, so it lapses if the reason changes, or the goods
// turn out to be worse than that.
pub fn Exception.applies_to(self, facts: Facts) -> Bool {
  claim result == not has_lapsed(self, facts)

  @facts.reason == facts.reason
    and (@facts.condition is not some(told)
      or (facts.condition is some(now) and Int(now) <= Int(told)))
    and (@facts.packaging is not some(told)
      or (facts.packaging is some(now) and Int(now) <= Int(told)))
}

pub fn Exception.is_pending(self, facts: Facts) -> Bool {
  claim result == (@decision is none and not has_lapsed(self, facts))

  @decision is none and @applies_to(facts)
}

pub fn Exception.grants(self, remedy: Remedy, facts: Facts) -> Bool {
  claim result == approves(self, remedy, facts)

  @decision?.is_approved == true and @plea.remedy == remedy and @applies_to(facts)
}

// The reason differs, or the goods are worse than the agent was shown. Answering a question that
// had been skipped when she asked changes nothing that he was told.
pub spec fn has_lapsed(exception: Exception, facts: Facts) -> Bool {
  told = exception.facts
  facts.reason != told.reason
    or is_worse_condition(facts.condition, told.condition)
    or is_worse_packaging(facts.packaging, told.packaging)
}

spec fn is_worse_condition(now: Condition?, told: Condition?) -> Bool {
  match told {
    some(:unused) => now is not some(:unused)
    some(:used) => now is not some(:unused | :used)
    some(:damaged) => now is none
    none => false
  }
}

spec fn is_worse_packaging(now: Packaging?, told: Packaging?) -> Bool {
  match told {
    some(:sealed) => now is not some(:sealed)
    some(:opened) => now is not some(:sealed | :opened)
    some(:missing) => now is none
    none => false
  }
}

pub spec fn approves(exception: Exception, remedy: Remedy, facts: Facts) -> Bool {
  exception.decision is some(decision)
    and decision.is_approved
    and exception.plea.remedy == remedy
    and not has_lapsed(exception, facts)
}
