import ./exception { Decision, Exception, Plea }
import ./policy { Rule }

const terms = Policy {
  rules: [
    Rule { reasons: [:faulty], within_days: 365, remedies: [:repair, :exchange, :refund] },
    Rule { reasons: [:poor_fit], within_days: 30, conditions: [:unused], remedies: [:refund] },
    Rule {
      reasons: [:poor_fit],
      within_days: 30,
      conditions: [:unused, :used],
      remedies: [:credit],
    },
  ],
}

const faulty = Item { line: 0, quantity: 1, facts: Facts { reason: :faulty }, remedy: :refund }
const as_new = Facts { reason: :poor_fit, condition: :unused, packaging: :sealed }
const unwanted = Item { ..faulty, facts: as_new }
const noted = Finding { item: 0, note: "Seen" }
const found_used = Finding { ..noted, condition: :used }

// The outcome, or else the refusal's code and message.
fn judged(finding: Finding, declared: Item, age: Int = 1) -> Text {
  outcome = finding.judge(3, declared, terms, age) catch e { return "{e.code}: {e.reason}" }
  if outcome is :refused(choices) { "refused {choices}" } else { "{outcome}" }
}

// An unwanted item, for which she asked for a refund on these facts.
fn excepted(facts: Facts, is_approved: Bool?) -> Item {
  at = Moment.epoch()
  decision = is_approved.map(it => Decision { is_approved: it, note: "Seen", by: "al", at })
  plea = Plea { remedy: :refund, note: "Please" }
  Item { ..unwanted, exceptions: [Exception { plea, facts, by: "ann", at, decision }] }
}

test "units are judged on the corrected answers" {
  expect judged(noted, faulty) == "accepted"
  expect judged(Finding { ..noted, is_missing: true }, faulty) == "missing"
  expect judged(found_used, unwanted) == "refused [credit]"
  expect judged(Finding { ..noted, condition: :damaged }, unwanted) == "refused []"
}

test "a remedy that the agent names has to be allowed, even if she chose it too" {
  expect judged(Finding { ..found_used, remedy: :credit }, unwanted) == "accepted"
  expect judged(Finding { ..found_used, remedy: :refund }, unwanted).starts_with("not_offered")
  expect judged(Finding { ..noted, remedy: :credit }, faulty).starts_with("not_offered")
}

test "a finding needs an answer only if neither she nor the agent has given it" {
  expect judged(Finding { ..noted, reason: :poor_fit, remedy: :repair }, faulty)
    == "answer_needed: findings[3] needs the condition"

  swapped = Finding { ..noted, remedy: :exchange }
  expect judged(swapped, faulty) == "answer_needed: findings[3] needs the replacement"
  expect judged(Finding { ..swapped, replacement: "Size L" }, faulty) == "accepted"
  expect judged(swapped, Item { ..faulty, replacement: each("Size L", "  ") }) == "accepted"
}

test "a fault is refused only if no remedy is allowed" {
  (broken, for_credit) =
    (Finding { ..noted, reason: :faulty }, Item { ..unwanted, remedy: :credit })
  expect judged(broken, for_credit)
    == "answer_needed: findings[3] needs a remedy: repair or exchange or refund"
  expect judged(Finding { ..noted, reason: :wrong_item }, for_credit) == "refused []"
}

test "an exception counts just if it was approved for the goods as they're found" {
  as_used = Facts { ..as_new, condition: :used }
  expect judged(noted, excepted(as_new, true), age: 40) == "accepted"
  expect judged(found_used, excepted(as_new, true), age: 40) == "refused []"
  expect judged(found_used, excepted(as_used, true)) == "accepted"
  expect judged(found_used, excepted(as_used, false)) == "refused [credit]"
  expect judged(found_used, excepted(as_used, none)) == "refused [credit]"
}

test "an approval covers just the goods that are no worse than the agent was shown" {
  (conditions, packagings) =
    ([Condition.unused, :used, :damaged], [Packaging.sealed, :opened, :missing])
  shown = (each(0..3), each(0..3))
  found = (each(0..3), each(0..3))
  told = Facts { ..as_new, condition: conditions[shown.0], packaging: packagings[shown.1] }
  finding = Finding { ..noted, condition: conditions[found.0], packaging: packagings[found.1] }
  expect (judged(finding, excepted(told, true), age: 40) == "accepted")
    == (found.0 <= shown.0 and found.1 <= shown.1)
  expect judged(Finding { ..finding, reason: :changed_mind }, excepted(told, true), age: 40)
    == "refused []"
}

test "an older exception isn't lapsed by an answer that it was asked without" {
  expect judged(found_used, excepted(Facts { reason: :poor_fit }, true), age: 40) == "accepted"
}
