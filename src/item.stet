// One item of a return: some units of a line, which share a set of answers.
import error
import json { Json }
import ./interview { Facts, Topic, assess, could_be }
import ./names { Title }
import ./policy { Case, Condition, Packaging, Policy, Reason, Remedy }
import ./tally { Quantity }

// A dropped item stays in its return, so that the others keep their numbers.
pub data Item {
  line: Size,
  quantity: Quantity,
  facts: Facts = Facts {},
  remedy: Remedy? = none,
  replacement: Title? = none,
  is_dropped: Bool = false,
}

// An item that needs no more answers.
pub data Packed {
  line: Size,
  quantity: Quantity,
  remedy: Remedy,
  replacement: Title?,
  has_packaging: Bool,
  keeps_discount: Bool,
}

pub type Step =
  | ask(Topic)
  | refused
  | choose(List<Remedy>)
  | name_replacement
  | ready(Packed)
  | taken  // Another return has these units.

// `age` is the number of days since delivery. A remedy that she chose earlier counts only while
// it's still on offer.
pub fn Item.step(self, terms: Policy, age: Int) -> Step {
  claim if result is :ready(packed) {
    packed.line == @line
      and packed.quantity == @quantity
      and @remedy == packed.remedy
      and @facts.reason is some(reason)
      and packed.keeps_discount == reason.is_fault
      and every case: Case {
        if could_be(@facts, case) and case.age == age { terms.allows(case, packed.remedy) }
      }
  }

  offered = match assess(terms, @facts, age) {
    :ask(topic) => return :ask(topic)
    :offer(remedies) => remedies
  }

  if offered.is_empty() { return :refused }
  remedy = @remedy else return :choose(offered)
  if not offered.has(remedy) { return :choose(offered) }
  if remedy is :exchange and @replacement is none { return :name_replacement }
  reason = @facts.reason else panic("nothing is offered without a reason")
  :ready(Packed {
    line: @line,
    quantity: @quantity,
    remedy,
    replacement: if remedy is :exchange { @replacement } else { none },
    has_packaging: @facts.packaging is some(:sealed | :opened),
    keeps_discount: reason.is_fault,
  })
}

// Any of an item's answers. Those that are left out stay as they were.
pub data Answers {
  reason: Reason? = none,
  condition: Condition? = none,
  packaging: Packaging? = none,
  remedy: Remedy? = none,
  replacement: Title? = none,
}

pub Answers is Json

// Fails with 409 if she picks a remedy that isn't on offer.
pub fn Item.with_answers(self, answers: Answers, terms: Policy, age: Int) -> Item {
  answered = Item {
    ..self,
    facts: Facts {
      reason: answers.reason else @facts.reason,
      condition: answers.condition else @facts.condition,
      packaging: answers.packaging else @facts.packaging,
    },
    remedy: answers.remedy else @remedy,
    replacement: answers.replacement else @replacement,
  }

  if answers.remedy is none { return answered }
  match answered.step(terms, age) {
    :ask(topic) => fail error.conflict("the {topic} is needed first", code: "answer_needed")
    :refused | :choose(_) => fail error.conflict("that remedy isn't offered", code: "not_offered")
    :name_replacement | :ready(_) | :taken => answered
  }
}
