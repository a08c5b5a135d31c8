// One item of a return: some units of a line, which share a set of answers.
import error
import json { Json }
import server/store
import ./exception { Decision, Exception, Plea, approves, has_lapsed }
import ./interview { Assessment, Facts, Topic, assess, could_be }
import ./names { Title }
import ./policy { Case, Condition, Packaging, Policy, Reason, Remedy, permits }
import ./tally { Quantity }

// A dropped item stays in its return, so that the others keep their numbers, and its exceptions
// stay on record.
pub data Item {
  line: Size,
  quantity: Quantity,
  facts: Facts = Facts {},
  remedy: Remedy? = none,
  replacement: Title? = none,
  exceptions: List<Exception> = [],
  is_dropped: Bool = false,
}

// An item that needs no more answers.
pub data Packed {
  line: Size,
  quantity: Quantity,
  remedy: Remedy,
  replacement: Title?,
  has_packaging: Bool,
  is_faulty: Bool,  // whether it's priced as faulty, which an approved exception can also make it
}

pub Packed is store.Row { is_faulty as "keeps_discount" }

pub spec fn units_packed(items: [Packed], line: Int) -> Int {
  items.sum(item => if item.line == line { item.quantity } else { 0 })
}

pub type Step =
  | ask(Topic)
  | refused
  | await_agent
  | choose(List<Remedy>)
  | name_replacement
  | ready(Packed)
  | taken  // Another return has these units.

// `age` is the number of days from delivery to the return's day. A remedy that she chose earlier
// counts only while it's still on offer.
pub fn Item.step(self, terms: Policy, age: Int) -> Step {
  claim if result is :ready(packed) { is_packed_as(self, packed) and is_allowed(self, terms, age) }

  // Once the questions are over, an allowed remedy is never refused.
  claim if assess(terms, @facts, age) is :offer(_) and is_allowed(self, terms, age) {
    result is :ready(_) or (result is :name_replacement and @replacement is none)
  }

  offered = match @assessed(terms, age) {
    :ask(topic) => return :ask(topic)
    :offer(remedies) => remedies
  }

  remedy = offered.first_where(each => @remedy == each) else {
    if @awaits_agent() { return :await_agent }
    return if offered.is_empty() { :refused } else { :choose(offered) }
  }

  if remedy is :exchange and @replacement is none { return :name_replacement }
  :ready(@packed())
}

// The policy's next question, or else its remedies and those that an agent has approved.
pub fn Item.assessed(self, terms: Policy, age: Int) -> Assessment {
  claim (result is :offer(_)) == (assess(terms, @facts, age) is :offer(_))
  claim if result is :offer(remedies) { are_the_choices(remedies, self, terms, age) }

  match assess(terms, @facts, age) {
    :ask(topic) => :ask(topic)
    :offer(allowed) => :offer(Remedy.all.filter(each => allowed.has(each) or @is_granted(each)))
  }
}

// This doesn't judge the item, so it's only for one whose remedy was found to be allowed.
pub fn Item.packed(self) -> Packed {
  claim is_packed_as(self, result)

  remedy = @remedy else panic("nothing is packed without a remedy")
  reason = @facts.reason else panic("nothing is offered without a reason")
  Packed {
    line: @line,
    quantity: @quantity,
    remedy,
    replacement: if remedy is :exchange { @replacement } else { none },
    has_packaging: @facts.packaging is some(:sealed | :opened),
    is_faulty: reason.is_fault or @is_granted_discount(remedy),
  }
}

// Her remedy comes from an agent, or else from the policy, however she'd have answered the
// questions that were skipped.
pub spec fn is_allowed(item: Item, terms: Policy, age: Int) -> Bool {
  remedy = item.remedy else return false
  if any exception in item.exceptions { approves(exception, remedy, item.facts) } { return true }
  item.facts.reason is not none and every case: Case {
    if could_be(item.facts, case) and case.age == age { permits(terms, case, remedy) }
  }
}

// They're all of the remedies that would be allowed, were she to choose them, and no others.
pub spec fn are_the_choices(remedies: [Remedy], item: Item, terms: Policy, age: Int) -> Bool {
  every remedy: Remedy {
    remedies.has(remedy) == is_allowed(Item { ..item, remedy }, terms, age)
  }
}

// The shop is to blame, or an agent has let her keep her discount with this very remedy.
pub spec fn is_priced_as_faulty(item: Item) -> Bool {
  if item.facts.reason is some(:faulty | :damaged_in_transit | :wrong_item) { return true }
  item.remedy is some(remedy) and any exception in item.exceptions {
    approves(exception, remedy, item.facts) and exception.plea.keeps_discount
  }
}

pub spec fn is_packed_as(item: Item, packed: Packed) -> Bool {
  packed.line == item.line
    and packed.quantity == item.quantity
    and item.remedy == packed.remedy
    and item.facts.reason is not none
    and packed.is_faulty == is_priced_as_faulty(item)
}

pub spec fn are_packed_as(items: [Item], goods: [Packed]) -> Bool {
  goods.size == items.size and every at, item in items { is_packed_as(item, goods[at]) }
}

fn Item.is_granted(self, remedy: Remedy) -> Bool {
  @exceptions.any(exception => exception.grants(remedy, @facts))
}

fn Item.is_granted_discount(self, remedy: Remedy) -> Bool {
  @exceptions.any(exception => exception.grants(remedy, @facts) and exception.plea.keeps_discount)
}

fn Item.awaits_agent(self) -> Bool { @exceptions.any(exception => exception.is_pending(@facts)) }

// An item holds a plain Title, since an earlier version saved blank ones.
pub type Replacement = Title where not it.is_blank(), "can't be blank"

// Any of an item's answers. Those that are left out stay as they were.
pub data Answers {
  reason: Reason? = none,
  condition: Condition? = none,
  packaging: Packaging? = none,
  remedy: Remedy? = none,
  replacement: Replacement? = none,
}

pub Answers is Json

// Fails with 409 if she picks a remedy that isn't on offer.
pub fn Item.with_answers(self, answers: Answers, terms: Policy, age: Int) -> Item {
  answered = Item {
    ..self,
    facts: Facts {
      reason: answers.reason else @facts.reason,
      condition: answers.condition else @facts.condition,
      packaging: answers.packaging else @facts.packaging,
    },
    remedy: answers.remedy else @remedy,
    replacement: answers.replacement else @replacement,
  }

  if answers.remedy is none { return answered }
  match answered.step(terms, age) {
    :ask(topic) => fail answer_needed(topic)
    :refused | :await_agent | :choose(_) =>
      fail error.conflict("that remedy isn't offered", code: "not_offered")
    :name_replacement | :ready(_) | :taken => answered
  }
}

fn answer_needed(topic: Topic) -> error.Error {
  error.conflict("the {topic} is needed first", code: "answer_needed")
}

// This clears her remedy, so that the return can't be confirmed by accident while she waits.
pub fn Item.with_plea(self, plea: Plea, by: Str, now: Moment) -> Item {
  // The agent is shown all of her answers, so approving it can't cover worse goods than those.
  claim if succeeds {
    result.exceptions.last() is some(asked) and asked.facts == @facts
  }

  claim succeeds
    == (@facts is Facts { reason: some(_), condition: some(_), packaging: some(_) }
      and not @awaits_agent())

  if @facts.unanswered().first() is some(topic) { fail answer_needed(topic) }
  if @awaits_agent() {
    fail error.conflict("the item is already waiting for an agent", code: "already_pending")
  }

  exception = Exception { plea, facts: @facts, by, at: now }
  Item { ..self, remedy: none, exceptions: @exceptions + [exception] }
}

// The agent names the exception, so that the decision can't land on one that he hasn't read.
pub fn Item.decide(edit self, number: Int, take decision: Decision) {
  claim succeeds
    == ((old @exceptions).get(number) is some(asked)
      and asked.decision is none
      and not has_lapsed(asked, @facts))

  if not error.found(@exceptions.get(number)).is_pending(@facts) {
    fail error.conflict("the exception has been decided, or has lapsed", code: "not_pending")
  }

  @exceptions[number].decision = decision
}
