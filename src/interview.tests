import ./policy { Rule }

fn standard() -> Policy {
  Policy {
    rules: [
      Rule { reasons: [:faulty], within_days: 365, remedies: [:refund, :repair] },
      Rule {
        reasons: [:changed_mind],
        within_days: 30,
        conditions: [:unused],
        packaging: [:sealed, :opened],
        remedies: [:refund],
      },
      Rule {
        reasons: [:changed_mind],
        within_days: 60,
        conditions: [:unused],
        remedies: [:credit],
      },
    ],
  }
}

const unused = Facts { reason: :changed_mind, condition: :unused }

test "a fault needs no more than its reason" {
  expect assess(standard(), Facts {}, 0) == :ask(:reason)
  expect assess(standard(), Facts { reason: :faulty }, 0) == :offer([:repair, :refund])
}

test "a change of mind is asked about condition, and then packaging" {
  expect assess(standard(), Facts { reason: :changed_mind }, 0) == :ask(:condition)
  expect assess(standard(), unused, 0) == :ask(:packaging)
  expect assess(standard(), Facts { ..unused, packaging: :opened }, 0) == :offer([:credit, :refund])
  expect assess(standard(), Facts { ..unused, packaging: :missing }, 0) == :offer([:credit])
}

test "a question is skipped once its answer can't matter" {
  expect assess(standard(), Facts { ..unused, condition: :used }, 0) == :offer([])
  expect assess(standard(), unused, 31) == :offer([:credit])
  expect assess(standard(), Facts { reason: :changed_mind }, 61) == :offer([])
}

test "a window includes its last day" {
  expect assess(standard(), Facts { reason: :faulty }, 365) == :offer([:repair, :refund])
  expect assess(standard(), Facts { reason: :faulty }, 366) == :offer([])
}

test "a policy with no rules offers nothing" {
  expect assess(Policy { rules: [] }, Facts { reason: each(Reason.all) }, 0) == :offer([])
}

test "a question is asked only if its answer can change the offer" (terms: Policy, facts: Facts) {
  offer_for = Map.of(
    Condition.all.flat_map(condition => Packaging.all.map(packaging => (condition, packaging))),
    ((condition, packaging)) => {
      ((condition, packaging), assess(terms, Facts { ..facts, condition, packaging }, 0))
    },
  )

  possible = offer_for.keys().filter(((condition, packaging)) => {
    (facts.condition else condition) == condition and (facts.packaging else packaging) == packaging
  })

  match assess(terms, facts, 0) {
    :ask(:condition) => {
      expect possible.any(case => offer_for[case] != offer_for[(:unused, case.1)])
    }
    :ask(:packaging) => {
      expect possible.any(case => offer_for[case] != offer_for[(case.0, :sealed)])
    }
    :ask(:reason) => expect facts.reason is none
    offer => expect possible.all(case => offer_for[case] == offer)
  }
}
