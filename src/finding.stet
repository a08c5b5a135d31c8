// What an agent finds in some of an item's units, and what becomes of them.
import error { Sentence }
import json { Json }
import ./exception { Note }
import ./interview { Facts, assess }
import ./item { Item, Replacement, are_the_choices, is_allowed }
import ./policy { Condition, Packaging, Policy, Reason, Remedy }
import ./tally { Quantity }

pub data Finding {
  item: Int,
  quantity: Quantity = 1,
  note: Note,
  is_missing: Bool = false,
  reason: Reason? = none,
  condition: Condition? = none,
  packaging: Packaging? = none,
  remedy: Remedy? = none,
  replacement: Replacement? = none,
}
  where not is_missing
      or (reason is none
        and condition is none
        and packaging is none
        and remedy is none
        and replacement is none), "can't both be missing and have answers"

pub Finding is Json

// A refusal has the remedies that were allowed.
pub type Outcome = accepted | refused(List<Remedy>) | missing

pub fn Finding.corrected(self, declared: Facts) -> Facts {
  Facts {
    reason: @reason else declared.reason,
    condition: @condition else declared.condition,
    packaging: @packaging else declared.packaging,
  }
}

// The item that she'd have had, if she had declared these units as they were found.
pub spec fn as_found(declared: Item, finding: Finding) -> Item {
  var item = Item { ..declared, quantity: finding.quantity }
  if finding.reason is some(reason) { item.facts.reason = reason }
  if finding.condition is some(condition) { item.facts.condition = condition }
  if finding.packaging is some(packaging) { item.facts.packaging = packaging }
  if finding.remedy is some(remedy) { item.remedy = remedy }
  if finding.replacement is some(replacement) { item.replacement = replacement }
  item
}

pub fn Finding.applied_to(self, declared: Item) -> Item {
  claim result == as_found(declared, self)

  Item {
    ..declared,
    quantity: @quantity,
    facts: @corrected(declared.facts),
    remedy: @remedy else declared.remedy,
    replacement: @replacement else declared.replacement,
  }
}

// `age` is the order's on the return's day (src/windows.stet). Fails with 409 if the agent has more
// to say first, and the message calls this finding by its `position` in his request.
pub fn Finding.judge(self, position: Size, declared: Item, terms: Policy, age: Int) -> Outcome {
  claim succeeds == can_be_judged(self, declared, terms, age)
  claim if succeeds { is_due(result, self, declared, terms, age) }

  if @is_missing { return :missing }
  found = @applied_to(declared)
  offered = match found.assessed(terms, age) {
    :ask(topic) => fail answer_needed(position, "the {topic}")
    :offer(remedies) => remedies
  }

  if found.remedy is some(remedy) and offered.has(remedy) {
    if remedy is :exchange and found.replacement is none {
      fail answer_needed(position, "the replacement")
    }

    return :accepted
  }

  if @remedy is not none {
    fail error.conflict(
      "findings[{position}] names a remedy that isn't offered",
      code: "not_offered",
    )
  }

  if found.facts.reason?.is_fault == true and not offered.is_empty() {
    fail answer_needed(position, "a remedy: {either_of(offered)}")
  }

  :refused(offered)
}

// The interview needs no more answers, he names no remedy that isn't allowed, and faulty goods
// wouldn't be refused while there's one that is.
pub spec fn can_be_judged(finding: Finding, declared: Item, terms: Policy, age: Int) -> Bool {
  if finding.is_missing { return true }
  found = as_found(declared, finding)
  if assess(terms, found.facts, age) is :ask(_) { return false }
  if is_allowed(found, terms, age) {
    return found.remedy != :exchange or found.replacement is not none
  }

  finding.remedy is none and (not has_a_fault(found) or are_the_choices([], found, terms, age))
}

// Units that arrived are accepted just if their remedy is allowed for what was found.
pub spec fn is_due(
  outcome: Outcome,
  finding: Finding,
  declared: Item,
  terms: Policy,
  age: Int,
) -> Bool {
  found = as_found(declared, finding)
  match outcome {
    :missing => finding.is_missing
    :accepted => not finding.is_missing and is_allowed(found, terms, age)
    :refused(choices) => not finding.is_missing
      and not is_allowed(found, terms, age)
      and are_the_choices(choices, found, terms, age)
      and (choices.is_empty() or not has_a_fault(found))
  }
}

spec fn has_a_fault(item: Item) -> Bool {
  item.facts.reason is some(:faulty | :damaged_in_transit | :wrong_item)
}

fn answer_needed(position: Size, answer: Sentence) -> error.Error {
  error.conflict("findings[{position}] needs {answer}", code: "answer_needed")
}

fn either_of(remedies: [Remedy]) -> Sentence {
  require not remedies.is_empty()

  var words: Sentence = "{remedies[0]}"
  for remedy in remedies[1..] { words = "{words} or {remedy}" }
  words
}
