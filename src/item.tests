import ./policy { Rule }

const terms = Policy {
  rules: [
    Rule { reasons: [:faulty], within_days: 365, remedies: [:repair, :refund] },
    Rule { reasons: [:poor_fit], within_days: 30, conditions: [:unused], remedies: [:exchange] },
  ],
}

fn answered(all: [Answers]) -> Item {
  var item = Item { line: 0, quantity: 1 }
  for answers in all { item = item.with_answers(answers, terms, 0) }
  item
}

const unused_poor_fit = Answers { reason: :poor_fit, condition: :unused }

test "a remedy has to be on offer" {
  expect answered([Answers { remedy: :refund }]) fails error.Error { code: "answer_needed", .. }
  expect answered([Answers { ..unused_poor_fit, remedy: :refund }]) fails error.Error {
    code: "not_offered",
    ..,
  }
}

test "an exchange needs its replacement" {
  chosen = Answers { ..unused_poor_fit, remedy: :exchange }
  expect answered([chosen]).step(terms, 0) == :name_replacement
  expect answered([chosen, Answers { replacement: "Size L" }]).step(terms, 0)
    is :ready(Packed { replacement: some("Size L"), keeps_discount: false, .. })
}

test "a remedy is lost when the answers change, or its window closes" {
  chosen = Answers { reason: :faulty, remedy: :refund }
  expect answered([chosen]).step(terms, 365) is :ready(Packed { keeps_discount: true, .. })
  expect answered([chosen]).step(terms, 366) == :refused
  expect answered([chosen, unused_poor_fit]).step(terms, 0) == :choose([:exchange])
}
