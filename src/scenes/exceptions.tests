// Asking for an exception, deciding it, and when it lapses.
import json
import tasks
import server/scenarios
import ./helpers/orders { customer }
import ./helpers/replies { refund, refusal }
import ./helpers/terms { agent, with_server }
import ./helpers/visits {
  Visit, answered, coat_return, discount_plea, late_plea, unwanted_and_sealed, used_change_of_mind,
  used_poor_fit,
}

with scenarios

const changed_mind = `{"reason": "changed_mind"}`

test "an agent approves an exception, which goes on record" {
  with_server(() => {
    ann = customer("ann")
    visit = answered(ann, ["trousers"], used_poor_fit)
    expect visit.plead(0, discount_plea).text_at("next.action") == "wait"
    expect refusal(visit.answer(0, `{"remedy": "refund"}`)) == "409 not_offered"
    expect visit.decide(ann, 0, true).status() == 403
    expect visit.decide(agent(), 0, true).json_at("next.choices") == `["refund"]`

    _ = visit.answer(0, `{"remedy": "refund"}`)
    _ = visit.post("confirm")
    done = visit.receive()
    expect refund(done) == 3200
    expect done.text_at("exceptions.0.status") == "approved"
    expect done.text_at("exceptions.0.by") == "order:ann"
    expect done.text_at("exceptions.0.answers.condition") == "used"
    expect done.text_at("exceptions.0.decision.by") == "agent:al"
  })
}

test "an approval that has lapsed says so, and keeps its decision on record" {
  with_server(() => {
    visit = answered(customer("ann"), ["trousers"], unwanted_and_sealed)
    _ = visit.plead(0, discount_plea)
    _ = visit.decide(agent(), 0, true)
    expect refund(visit.answer(0, `{"remedy": "refund"}`)) == 3200

    changed = visit.answer(0, `{"packaging": "opened"}`)
    expect refund(changed) == 2000
    expect changed.text_at("exceptions.0.status") == "lapsed"
    expect changed.json_at("exceptions.0.decision.is_approved") == "true"

    restored = visit.answer(0, `{"packaging": "sealed"}`)
    expect refund(restored) == 3200 and restored.text_at("exceptions.0.status") == "approved"
  })
}

test "an approval stands if she corrects her own answer to a better one" {
  with_server(() => {
    visit = coat_return(days: 40, used_change_of_mind)
    _ = visit.plead(0, late_plea)
    _ = visit.decide(agent(), 0, true)
    _ = visit.answer(0, `{"remedy": "refund"}`)
    expect visit.answer(0, `{"condition": "damaged"}`).text_at("exceptions.0.status") == "lapsed"
    expect visit.answer(0, `{"condition": "unused"}`).text_at("exceptions.0.status") == "approved"
    _ = visit.post("confirm")
    expect refund(visit.receive()) == 9000
  })
}

test "nobody can ask for an exception until all three questions are answered" {
  with_server(() => {
    visit = coat_return(days: 40, changed_mind)
    for (topic, choice) in [("condition", "unused"), ("packaging", "opened")] {
      was = visit.show()
      for client in [visit.client, agent()] {
        reply = Visit { ..visit, client }.plead(0, late_plea)
        expect reply.status() == 409 and reply.text_at("error") == "answer_needed"
        expect reply.text_at("message") == "the {topic} is needed first"
      }

      expect visit.show().body == was.body and was.int_at("exceptions.size") == 0
      _ = visit.answer(0, json.object().put(topic, choice).finish())
    }

    expect visit.plead(0, late_plea).json_at("exceptions.0.answers")
      == `{"reason":"changed_mind","condition":"unused","packaging":"opened"}`
  })
}

test "a prompt that suggests an exception says which answers it still needs" {
  with_server(() => {
    visit = coat_return(days: 40, changed_mind)
    suggestion = "The return policy doesn't cover coat. Cancel the return, or ask for an exception."
    for (answers, needs) in [
      (changed_mind, " An exception needs the condition and the packaging first."),
      (`{"condition": "unused"}`, " An exception needs the packaging first."),
      (`{"packaging": "opened"}`, ""),
    ] {
      reply = visit.answer(0, answers)
      expect reply.text_at("next.action") == "cancel"
      expect reply.text_at("next.text") == suggestion + needs
    }
  })
}

test "forgiving lateness doesn't refund a coat that turns out to be damaged" {
  with_server(() => {
    visit = coat_return(days: 40, changed_mind)
    _ = visit.answer(0, `{"condition": "unused", "packaging": "opened"}`)
    _ = visit.plead(0, late_plea)
    _ = visit.decide(agent(), 0, true)
    expect refund(visit.answer(0, `{"remedy": "refund"}`)) == 9000

    expect visit.answer(0, `{"condition": "damaged"}`).text_at("exceptions.0.status") == "lapsed"
    expect refusal(visit.post("confirm")) == "409 not_ready"

    expect visit.answer(0, `{"condition": "unused"}`).text_at("exceptions.0.status") == "approved"
    expect visit.post("confirm").status() == 200
    expect refund(visit.receive()) == 9000
  })
}

test "she goes on with other items while she waits, and a dropped item's exception lapses" {
  with_server(() => {
    visit = answered(customer("ann"), ["trousers", "jacket"], used_poor_fit)
    expect visit.plead(0, discount_plea).int_at("next.item") == 1
    expect visit.client.delete("{visit.path}/items/0").text_at("exceptions.0.status") == "lapsed"
    expect visit.decide(agent(), 0, true).status() == 404
  })
}

test "of two decisions at once, one stands" {
  with_server(() => {
    visit = answered(customer("ann"), ["trousers"], used_poor_fit)
    _ = visit.plead(0, discount_plea)
    statuses =
      simulate(only: [], () => tasks.map_index(2, i => visit.decide(agent(), 0, i == 0).status()))
    expect statuses.sorted() == [200, 409]
    expected = if statuses[0] == 200 { "approved" } else { "declined" }
    expect visit.show().text_at("exceptions.0.status") == expected
  })
}
