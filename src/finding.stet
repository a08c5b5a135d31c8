// What an agent finds in some of an item's units, and what becomes of them.
import error { Sentence }
import json { Json }
import ./exception { Note }
import ./interview { Facts }
import ./item { Item, Replacement }
import ./policy { Condition, Packaging, Policy, Reason, Remedy }
import ./tally { Quantity }

pub data Finding {
  item: Int,
  quantity: Quantity = 1,
  note: Note,
  is_missing: Bool = false,
  reason: Reason? = none,
  condition: Condition? = none,
  packaging: Packaging? = none,
  remedy: Remedy? = none,
  replacement: Replacement? = none,
}
  where not is_missing
      or (reason is none
        and condition is none
        and packaging is none
        and remedy is none
        and replacement is none), "can't both be missing and have answers"

pub Finding is Json

// A refusal has the remedies that were allowed.
pub type Outcome = accepted | refused(List<Remedy>) | missing

pub fn Finding.corrected(self, declared: Facts) -> Facts {
  Facts {
    reason: @reason else declared.reason,
    condition: @condition else declared.condition,
    packaging: @packaging else declared.packaging,
  }
}

// The item that she'd have had, if she had declared these units as they were found.
pub fn Finding.applied_to(self, declared: Item) -> Item {
  Item {
    ..declared,
    quantity: @quantity,
    facts: @corrected(declared.facts),
    remedy: @remedy else declared.remedy,
    replacement: @replacement else declared.replacement,
  }
}

// `age` is the order's when she confirmed. Fails with 409 if the agent has more to say first, and
// the message calls this finding by its `position` in his request.
pub fn Finding.judge(self, position: Size, declared: Item, terms: Policy, age: Int) -> Outcome {
  if @is_missing { return :missing }
  found = @applied_to(declared)
  offered = match found.assessed(terms, age) {
    :ask(topic) => fail answer_needed(position, "the {topic}")
    :offer(remedies) => remedies
  }

  if found.remedy is some(remedy) and offered.has(remedy) {
    if remedy is :exchange and found.replacement is none {
      fail answer_needed(position, "the replacement")
    }

    return :accepted
  }

  if @remedy is not none {
    fail error.conflict(
      "findings[{position}] names a remedy that isn't offered",
      code: "not_offered",
    )
  }

  if found.facts.reason?.is_fault == true and not offered.is_empty() {
    fail answer_needed(position, "a remedy: {either_of(offered)}")
  }

  :refused(offered)
}

fn answer_needed(position: Size, answer: Sentence) -> error.Error {
  error.conflict("findings[{position}] needs {answer}", code: "answer_needed")
}

fn either_of(remedies: [Remedy]) -> Sentence {
  require not remedies.is_empty()

  var words: Sentence = "{remedies[0]}"
  for remedy in remedies[1..] { words = "{words} or {remedy}" }
  words
}
