import ./policy { Rule }

const terms = Policy {
  rules: [
    Rule { reasons: [:faulty], within_days: 365, remedies: [:repair, :refund] },
    Rule { reasons: [:poor_fit], within_days: 30, conditions: [:unused], remedies: [:exchange] },
  ],
}

fn answered(all: [Answers]) -> Item {
  var item = Item { line: 0, quantity: 1 }
  for answers in all { item = item.with_answers(answers, terms, 0) }
  item
}

fn Item.pleading(self, remedy: Remedy, keeps_discount: Bool = false) -> Item {
  @with_plea(Plea { remedy, keeps_discount, note: "Please" }, "ann", Moment.epoch())
}

fn Item.decided(take self, is_approved: Bool) -> Item {
  @decide(0, Decision { is_approved, note: "Seen", by: "bo", at: Moment.epoch() })
  self
}

const unused_poor_fit = Answers { reason: :poor_fit, condition: :unused }
const opened = Answers { packaging: :opened }
const used_poor_fit = Answers { reason: :poor_fit, condition: :used }

test "a remedy has to be on offer" {
  expect answered([Answers { remedy: :refund }]) fails error.Error { code: "answer_needed", .. }
  expect answered([Answers { ..unused_poor_fit, remedy: :refund }]) fails error.Error {
    code: "not_offered",
    ..,
  }
}

test "an exchange needs its replacement" {
  chosen = Answers { ..unused_poor_fit, remedy: :exchange }
  expect answered([chosen]).step(terms, 0) == :name_replacement
  expect answered([chosen, Answers { replacement: "Size L" }]).step(terms, 0)
    is :ready(Packed { replacement: some("Size L"), is_faulty: false, .. })
}

test "an item that already holds a blank replacement stays ready, and can be corrected" {
  held = Item { ..answered([Answers { ..unused_poor_fit, remedy: :exchange }]), replacement: "   " }
  expect held.with_answers(opened, terms, 0).step(terms, 0) is :ready(_)
  expect held.with_answers(Answers { replacement: "Size L" }, terms, 0).step(terms, 0)
    is :ready(Packed { replacement: some("Size L"), .. })
}

test "a remedy is lost when the answers change, or its window closes" {
  chosen = Answers { reason: :faulty, remedy: :refund }
  expect answered([chosen]).step(terms, 365) is :ready(Packed { is_faulty: true, .. })
  expect answered([chosen]).step(terms, 366) == :refused
  expect answered([chosen, unused_poor_fit]).step(terms, 0) == :choose([:exchange])
}

test "an exception adds its remedy only once it's approved" {
  waiting = answered([used_poor_fit, opened]).pleading(:credit)
  expect waiting.step(terms, 0) == :await_agent
  expect waiting.pleading(:refund) fails error.Error { code: "already_pending", .. }
  expect waiting.decided(false).step(terms, 0) == :refused
  expect waiting.decided(true).step(terms, 0) == :choose([:credit])
  expect waiting.decided(false).decided(true) fails error.Error { code: "not_pending", .. }
}

fn Item.refusal_of_plea(self) -> Text {
  _ = @pleading(:credit) catch e { return "{e.code}: {e.public_message()}" }
  "none"
}

test "a request for an exception is told the first answer that it lacks" {
  (answers, topic) = each(
    (Answers {}, "reason"),
    (Answers { condition: :used, packaging: :opened }, "reason"),
    (Answers { reason: :poor_fit }, "condition"),
    (Answers { reason: :faulty, packaging: :opened }, "condition"),
    (used_poor_fit, "packaging"),
  )

  expect answered([answers]).refusal_of_plea() == "answer_needed: the {topic} is needed first"
}

test "an exception lapses if the answers change for the worse" {
  waiting = answered([used_poor_fit, opened]).pleading(:credit)
  damaged = Answers { condition: :damaged }
  expect waiting.decided(true).with_answers(damaged, terms, 0).step(terms, 0) == :refused
  expect waiting.with_answers(damaged, terms, 0).decided(true) fails error.Error {
    code: "not_pending",
    ..,
  }
}

test "an exception can still be decided if the answers change for the better" {
  better =
    answered([used_poor_fit, opened]).pleading(:credit).with_answers(unused_poor_fit, terms, 31)
  expect better.step(terms, 31) == :await_agent
  expect better.decided(true).step(terms, 31) == :choose([:credit])
}

test "an agent can let her keep her discount" {
  keeps_discount = each(true, false)
  approved = answered([unused_poor_fit, opened]).pleading(:refund, keeps_discount).decided(true)
  expect approved.with_answers(Answers { remedy: :refund }, terms, 0).step(terms, 0)
      is :ready(packed)
    and packed.is_faulty == keeps_discount
}

test "only the shop's faults keep her discount without an agent" {
  (reason, is_fault) = each(
    (Reason.faulty, true),
    (Reason.damaged_in_transit, true),
    (Reason.wrong_item, true),
    (Reason.poor_fit, false),
    (Reason.changed_mind, false),
  )

  any_reason = Policy { rules: [Rule { reasons: Reason.all, within_days: 0, remedies: [:refund] }] }
  item = Item { line: 0, quantity: 1, facts: Facts { reason }, remedy: :refund }
  expect item.step(any_reason, 0) is :ready(packed) and packed.is_faulty == is_fault
}

test "a discount that's kept with one remedy isn't kept with another" {
  approved =
    answered([unused_poor_fit, opened]).pleading(:credit, keeps_discount: true).decided(true)
  exchanged = approved.with_answers(Answers { remedy: :exchange, replacement: "L" }, terms, 0)
  expect exchanged.step(terms, 0) is :ready(Packed { is_faulty: false, .. })
}

test "an older exception goes by the answers that it was asked on, and by no others" {
  var waiting = answered([used_poor_fit])
  plea = Plea { remedy: :credit, note: "Please" }
  waiting.exceptions.push(Exception { plea, facts: waiting.facts, by: "ann", at: Moment.epoch() })
  approved = waiting.decided(true)
  expect approved.with_answers(Answers { packaging: :missing }, terms, 0).step(terms, 0)
    == :choose([:credit])

  lapsed = approved.with_answers(Answers { reason: :changed_mind }, terms, 0)
  expect lapsed.step(terms, 0) == :refused
  expect lapsed.with_answers(Answers { reason: :poor_fit }, terms, 0).step(terms, 0)
    == :choose([:credit])
}
