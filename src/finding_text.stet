// Tells a customer which goods a finding is about, what was found, and what happens to them.
import ./finding { Finding, Outcome }
import ./item { Item }
import ./policy { Packaging, Reason, Remedy }

pub fn describe(finding: Finding, outcome: Outcome, declared: Item, name: Str) -> Text {
  what_happens = consequence(outcome, finding.applied_to(declared))
  "{finding.quantity} × {name}: {what_was_found(finding)}. {what_happens}"
}

fn what_was_found(finding: Finding) -> Text {
  if finding.is_missing { return "missing from the parcel" }
  var found = List<Text>()
  if finding.reason is some(reason) { found.push(reason_words(reason)) }
  if finding.condition is some(condition) { found.push(condition.name) }
  if finding.packaging is some(packaging) { found.push(packaging_words(packaging)) }
  if found.is_empty() {
    "inspected, and your description stands"
  } else {
    "found {found.join(" and ")}"
  }
}

fn consequence(outcome: Outcome, found: Item) -> Text {
  remedy = found.remedy else panic("a confirmed item has a remedy")
  match outcome {
    :accepted => if remedy is :exchange and found.replacement is some(replacement) {
      "Accepted for an exchange ({replacement})."
    } else {
      "Accepted for {remedy_words(remedy)}."
    }
    :refused(_) =>
      "These goods don't qualify for {remedy_words(remedy)}, so we're sending them back to you."
    :missing =>
      "Nothing is given for goods that didn't arrive, and they count as goods that you keep."
  }
}

table reason_words(reason: Reason) -> Str {
  :faulty             => "faulty"
  :damaged_in_transit => "damaged in transit"
  :wrong_item         => "to be the wrong item"
  :poor_fit           => "not faulty (a poor fit)"
  :changed_mind       => "not faulty (a change of mind)"
}

table packaging_words(packaging: Packaging) -> Str {
  :sealed  => "in sealed packaging"
  :opened  => "in opened packaging"
  :missing => "without packaging"
}

table remedy_words(remedy: Remedy) -> Str {
  :repair   => "a repair"
  :exchange => "an exchange"
  :credit   => "credit"
  :refund   => "a refund"
}
