// Reads the parts of a reply that scenes compare.
import server/scenarios { Reply }

pub fn refusal(reply: Reply) -> Text { "{reply.status()} {reply.text_at("error")}" }
pub fn refund(reply: Reply) -> Int { reply.int_at("amount.refund_cents") }

// The credit, and the refund.
pub fn payout(reply: Reply) -> (Int, Int) { (reply.int_at("amount.credit_cents"), refund(reply)) }

pub fn refund_and_kept(reply: Reply) -> (Int, Int) {
  (refund(reply), reply.int_at("amount.kept_price_cents"))
}

pub fn refund_and_fee(reply: Reply) -> (Int, Int) {
  (refund(reply), reply.int_at("amount.fee_cents"))
}

// The amount of each entry in the explanation.
pub fn entries_of(reply: Reply) -> List<Int> {
  List.filled_by(reply.int_at("amount.explanation.size"), at => {
    reply.int_at("amount.explanation.{at}.cents")
  })
}

// The entries after those for the goods, each with its amount and whether it says "undone".
pub fn adjustments(reply: Reply, items: Int) -> List<(Int, Bool)> {
  List.filled_by(reply.int_at("amount.explanation.size") - items, at => {
    entry = "amount.explanation.{items + at}"
    text = reply.text_at("{entry}.text")
    expect text.contains("undone") != text.contains("own share")
    (reply.int_at("{entry}.cents"), text.contains("undone"))
  })
}

// Each finding's outcome, with a refusal's choices.
pub fn outcomes(reply: Reply) -> Text {
  List
    .filled_by(reply.int_at("inspection.findings.size"), at => {
      outcome = reply.text_at("inspection.findings.{at}.outcome")
      if outcome == "refused" {
        "refused {reply.json_at("inspection.findings.{at}.choices")}"
      } else {
        outcome
      }
    })
    .join(", ")
}

// What an inspected return would have given with no findings.
pub fn declared(reply: Reply) -> Int { reply.int_at("inspection.declared_cents") }
