const noted = Finding { item: 0, quantity: 2, note: "Seen" }

fn told(finding: Finding, outcome: Outcome) -> Text {
  describe(
    finding,
    outcome,
    Item { line: 0, quantity: 5, remedy: :refund, replacement: "Blue" },
    "Socks",
  )
}

test "she's told which goods, what was found and what happens to them" {
  expect told(noted, :accepted)
    == "2 × Socks: inspected, and your description stands. Accepted for a refund."
  expect told(Finding { ..noted, reason: :faulty, remedy: :exchange }, :accepted)
    == "2 × Socks: found faulty. Accepted for an exchange (Blue)."
  expect told(Finding { ..noted, packaging: :missing, remedy: :credit }, :accepted)
    == "2 × Socks: found without packaging. Accepted for credit."
  expect told(Finding { ..noted, reason: :changed_mind, condition: :used }, :refused([:credit]))
    == "2 × Socks: found not faulty (a change of mind) and used. "
      + "These goods don't qualify for a refund, so we're sending them back to you."
  expect told(Finding { ..noted, is_missing: true }, :missing)
    == "2 × Socks: missing from the parcel. "
      + "Nothing is given for goods that didn't arrive, and they count as goods that you keep."
}
