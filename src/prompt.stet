// Words the next thing that a customer has to do about a return.
import json { Json }
import ./interview { Facts }
import ./item { Step }
import ./order { Order }
import ./policy { Condition, Packaging, Reason }
import ./returns { Return }

pub type Action = answer | drop_item | cancel | wait | confirm | send

// To answer, she sends `field` to the item, with one of `choices` if there are any.
pub data Prompt {
  action: Action,
  text: Text,
  item: Int? = none,
  field: Text? = none,
  choices: List<Text>? = none,
}

pub Prompt is Json

pub fn next_prompt(returning: Return, order: Order, now: Moment) -> Prompt? {
  match returning.status {
    :open => open_prompt(returning, order, now)
    :confirmed => Prompt { action: :send, text: "Send us what's on the packing list." }
    :received | :canceled => none
  }
}

fn open_prompt(returning: Return, order: Order, now: Moment) -> Prompt {
  // She can get on with the other items while one waits for an agent.
  for (number, step) in returning.steps(order, now).sorted_by(each => each.1 is :await_agent) {
    item = returning.items[number]
    name = order.sale.lines[item.line].name
    prompt =
      prompt_for(step, name, item.facts, is_only_item: returning.has_one_item()) else continue
    return Prompt { ..prompt, item: number }
  }

  Prompt { action: :confirm, text: "That's all we need. Confirm the return to get a packing list." }
}

fn prompt_for(step: Step, name: Str, facts: Facts, is_only_item: Bool) -> Prompt? {
  // A return needs an item, so its last one can't be dropped.
  (give_up, how) = if is_only_item {
    (Action.cancel, "Cancel the return")
  } else {
    (Action.drop_item, "Drop it")
  }

  match step {
    :ask(:reason) =>
      question("reason", "Why are you returning {name}?", Reason.all.map(it => Text(it.name)))
    :ask(:condition) =>
      question("condition", "What condition is {name} in?", Condition.all.map(it => Text(it.name)))
    :ask(:packaging) => question(
      "packaging",
      "How is the packaging of {name}?",
      Packaging.all.map(it => Text(it.name)),
    )
    :choose(remedies) =>
      question("remedy", "What would you like for {name}?", remedies.map(it => Text(it.name)))
    :name_replacement =>
      question("replacement", "Which size or kind of {name} should we send instead?", none)
    :refused => Prompt {
      action: give_up,
      text: "The return policy doesn't cover {name}. {how}, or ask for an exception.{still_needed(facts)}",
    }
    :await_agent => Prompt { action: :wait, text: "An agent will look at {name}." }
    :taken => Prompt { action: give_up, text: "{name} is already in another return." }
    :ready(_) => none
  }
}

// A sentence on the answers that an exception is waiting for, if there are any.
fn still_needed(facts: Facts) -> Text {
  topics = facts.unanswered().map(topic => "the {topic}")
  if topics.is_empty() { "" } else { " An exception needs {topics.join(" and ")} first." }
}

fn question(field: Str, text: Str, take choices: List<Text>?) -> Prompt {
  Prompt { action: :answer, text, field, choices }
}
