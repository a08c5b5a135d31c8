// Takes the largest order that the limits allow through the built server, in bundles of the most
// members, and kills the server on the way. Then sends back the most goods whose baskets are
// searched, from another order with the most lines. Both have a restocking fee, which prices them
// more often. Tests of behavior are in src/.
//
// This isn't the slowest shape to price. Past the search's limit, a request takes about 0.4 s here,
// and about 1 s for an order with 99 bundles of one product each.
import exec
import json { Json }
import settings
import web

const line_count = 100
const quantity = 999
const bundle_size = 20
const shop_token = "the-token-of-the-till"

data Amount { refund_cents: Int, credit_cents: Int, fee_cents: Int }
data Returned is Json { id: Text, amount: Amount? }
data Preview is Json { amount: Amount }
data Totals is Json { paid_cents: Int, refunded_cents: Int, credited_cents: Int, fees_cents: Int }

// Starts the server, and waits until it says that it's ready.
fn start() -> exec.Child {
  program = settings.program("PROGRAM") else panic("PROGRAM isn't set")
  options = exec.Start {
    output: :pipe,
    env: [
      exec.Variable { name: "SHOP_TOKENS", value: "till:{shop_token}" },
      exec.Variable { name: "AGENT_TOKENS", value: "al:the-token-of-the-agent" },
    ],
    overrides: exec.any_environment(),
  }

  :started(server) = exec.start(program, options) else panic("the server didn't start")
  if Exec.stream(server, :output)?.next() is none { panic("the server didn't start") }
  server
}

fn send(api: web.Client, method: Str, path: Url, body: Str = "") -> web.Response {
  began = Clock.monotonic()
  response = api.request(path, web.Request { method, body: :bytes("application/json", body) })
  took = Clock.monotonic() - began
  if took > 50ms { Console.print("{method} took {took}") }
  response
}

// Every line is in a bundle at three quarters of its price, and there's an offer on the total.
fn load_order(api: web.Client) {
  rule = """
    \{"reasons": ["faulty", "changed_mind"], "within_days": 36500, "remedies": ["credit", "refund"]}
    """

  _ = send(api, "PUT", "/policies/all", "\{\"rules\": [{List.filled(50, Text(rule)).join(",")}]}")

  var offers: List<Text> = ["spend"]
  spend = `{"type": "spend", "threshold_cents": 100000000, "saving": {"cents_off": 90000000}}`
  _ = send(api, "PUT", "/offers/spend", "\{\"title\": \"Spend\", \"deal\": {spend}}")
  for first in 0..line_count by bundle_size {
    members = List.filled_by(bundle_size, at => "\{\"sku\": \"{sku(first + at)}\"}").join(",")
    deal =
      "\{\"type\": \"bundle\", \"price_cents\": {1500 * bundle_size}, \"members\": [{members}]}"
    _ = send(api, "PUT", "/offers/set-{first}", "\{\"title\": \"Set\", \"deal\": {deal}}")
    offers.push("set-{first}")
  }

  lines = List.filled_by(line_count, at => {
    """
      \{"sku": "{sku(at)}", "name": "{`\u00e9`.repeat(100)}", "price_cents": 2000,
        "quantity": {quantity}, "policy": "all"}
      """
  })

  sale = """
    \{"delivered_on": "2027-01-01", "paid_cents": {1500 * quantity * line_count - 90_000_000},
      "restocking_percent": 15, "offers": {json.encode(offers)}, "lines": [{lines.join(",")}]}
    """

  _ = send(api, "PUT", "/orders/largest", sale)
}

fn sku(line: Int) -> Text { line.zero_pad(64) }

// Confirms a return with two items for each line: one faulty unit, and `unwanted` more.
fn confirm_return(api: web.Client, unwanted: Int) -> Returned {
  items = List.filled_by(2 * line_count, at => {
    "\{\"sku\": \"{sku(at / 2)}\", \"quantity\": {if at % 2 == 0 { 1 } else { unwanted }}}"
  })

  opened = send(api, "POST", "/orders/largest/returns", "\{\"items\": [{items.join(",")}]}")
  id = opened.parse_json<Returned>().id
  for at in 0..items.size {
    answers = if at % 2 == 0 {
      `{"reason": "faulty", "remedy": "credit"}`
    } else {
      `{"reason": "changed_mind", "remedy": "refund"}`
    }

    _ = send(api, "PATCH", "/orders/largest/returns/{id}/items/{at}", answers)
  }

  send(api, "POST", "/orders/largest/returns/{id}/confirm").parse_json<Returned>()
}

// Previews and receives a return with the most findings, whose texts are as long as JSON can make
// them. They change no answer that's priced, so the quote stands.
fn inspect_return(api: web.Client) {
  quote = confirm_return(api, 2)
  findings = List.filled_by(2 * line_count, at => {
    """
      \{"item": {at}, "note": "{`\u0061`.repeat(500)}", "condition": "damaged",
        "packaging": "missing", "replacement": "{`\u0061`.repeat(200)}"}
      """
  })

  body = "\{\"findings\": [{findings.join(",")}]}"
  previewed = send(api, "POST", "/orders/largest/returns/{quote.id}/receive/preview", body)
  settled = send(api, "POST", "/orders/largest/returns/{quote.id}/receive", body)
  if previewed.parse_json<Preview>().amount != quote.amount
      or settled.parse_json<Returned>() != quote {
    panic("the inspected amount isn't what was quoted")
  }
}

// One item at 90.00 and fourteen at 9.00, each after an offer of its own, and 20.00 off 100.00. The
// cheapest basket that holds the first has two of the others, and costs 88.00. Free gifts fill
// the other lines, and the first few offers, which the search prices most often.
fn return_searched_order(api: web.Client) {
  spend = `{"type": "spend", "threshold_cents": 10000, "saving": {"cents_off": 2000}}`
  _ = send(api, "PUT", "/offers/20-off", "\{\"title\": \"Spend\", \"deal\": {spend}}")
  var offers: List<Text> = ["20-off"], lines = List<Text>(), items = List<Text>()
  var gifts = List<Text>()
  for at in 0..15 {
    (member, price) = ("\{\"sku\": \"{at}\"}", if at == 0 { 9000 } else { 900 })
    var members: List<Text> = [member]
    while members.size < bundle_size and gifts.size < line_count - 15 {
      gift = "\"sku\": \"gift-{gifts.size}\""
      members.push("\{{gift}}")
      gifts.push(
        "\{{gift}, \"name\": \"Gift\", \"price_cents\": 0, \"quantity\": 1, \"policy\": \"all\"}"
      )
    }

    deal = "\{\"type\": \"bundle\", \"price_cents\": {price}, \"members\": [{members.join(",")}]}"
    _ = send(api, "PUT", "/offers/{at}", "\{\"title\": \"Reduced\", \"deal\": {deal}}")
    offers.push("{at}")
    items.push(member)
    lines.push("""
      \{"sku": "{at}", "name": "Item", "price_cents": {price + 100}, "quantity": 1, "policy": "all"}
      """)
  }

  sale = """
    \{"delivered_on": "2027-01-01", "paid_cents": 19600, "offers": {json.encode(offers)},
      "restocking_percent": 10, "lines": [{(lines + gifts).join(",")}]}
    """

  _ = send(api, "PUT", "/orders/searched", sale)
  if refund_for(api, items[1..]) != 19_600 - 8800 - 1080 {
    panic("the cheapest basket wasn't found")
  }

  if refund_for(api, items[..1]) != 8800 - 880 { panic("the last item didn't give back the rest") }
}

fn refund_for(api: web.Client, items: [Text]) -> Int? {
  opened = send(api, "POST", "/orders/searched/returns", "\{\"items\": [{items.join(",")}]}")
  id = opened.parse_json<Returned>().id
  answers = `{"reason": "changed_mind", "remedy": "refund"}`
  for at in 0..items.size {
    _ = send(api, "PATCH", "/orders/searched/returns/{id}/items/{at}", answers)
  }

  _ = send(api, "POST", "/orders/searched/returns/{id}/confirm")
  send(
    api,
    "POST",
    "/orders/searched/returns/{id}/receive",
  ).parse_json<Returned>().amount?.refund_cents
}

fn main() {
  url = settings.url("URL") else panic("URL isn't set")
  api = web.Client { site: web.site(url), auth: web.bearer_from_secret(shop_token, url) }
  var server = start()
  load_order(api)
  inspect_return(api)

  // The next return undoes the offer on the total, and the last sends back all the rest.
  quotes = [confirm_return(api, 600), confirm_return(api, quantity - 605)]
  _ = exec.stop(server, :kill, 0s)
  server = start()
  for quote in quotes {
    settled = send(api, "POST", "/orders/largest/returns/{quote.id}/receive").parse_json<Returned>()
    if settled.amount is none or settled != quote { panic("the amount isn't what was quoted") }
  }

  totals = api.get_json<Totals>("/orders/largest")
  if totals.refunded_cents + totals.credited_cents + totals.fees_cents != totals.paid_cents {
    panic("everything came back, but the money and the fees aren't what was paid")
  }

  return_searched_order(api)
  if exec.stop(server, :term, 10s) is not :exited(0) { panic("the server didn't stop cleanly") }
}
