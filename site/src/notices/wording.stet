// The words of every report and refusal.
import ../rules/report { Report }
import ../town/evening { Refusal }
import ../town/town { Gate }

pub fn describe_report(report: Report) -> Text {
  if report.singers == 0 { return "Nobody goes another way." }
  who = report.singers.with_noun("singer goes", "singers go")
  farther = signed(report.farther, "farther", "less far")
  street = if report.street == 0 { "just as much" } else { signed(report.street, "more", "less") }
  "{who} another way, {farther} on average, and {street} street is used."
}

fn signed(meters: Int, more: Str, less: Str) -> Text {
  "{meters.abs().with_commas()} m {if meters < 0 { less } else { more }}"
}

pub fn describe_refused_gate(refusal: Refusal, gate: Gate) -> Text {
  describe_refusal(refusal, gate.name)
}

pub fn describe_refused_drift(refusal: Refusal) -> Text { describe_refusal(refusal, "That street") }

pub fn describe_drift_on_gate(gate: Gate) -> Text {
  "{gate.name} takes no drifts, but has a button of its own."
}

// Only drifts can leave a house with no way home when the gates are as a new town has them.
pub fn describe_refused_put_back(refusal: Refusal) -> Text {
  "The gates can't go back while these drifts lie. {describe_refusal(refusal, "An alley")}"
}

// `name` is what the street is called at the start of a sentence.
fn describe_refusal(refusal: Refusal, name: Str) -> Text {
  match refusal {
    :no_room => "{name} has no room for a drift that's clear of its doorsteps and of other streets."
    :cuts_off(houses) =>
      "{name} has to stay open, or {houses.with_noun("house", "houses")} would be cut off."
  }
}
