// Reads the figures in a reply of results or shifts. All but `is_near` give text, to six places.
import json
import server/scenarios { Reply }

// For a figure that's known to more than six places.
pub fn is_near(reply: Reply, path: Str, expected: F64) -> Bool {
  reply.json_at(path).to_float() is some(found) and found.is_near(expected, 1e-9)
}

// A whole number has no places, so "0" is exactly 0.
pub fn figure(reply: Reply, path: Str) -> Text {
  value = json.decode<F64>(reply.json_at(path))
  if value == value.round() { "{value}" } else { value.to_fixed(6) }
}

fn figures(reply: Reply, path: Str, names: [Str]) -> Text {
  names.map(name => figure(reply, "{path}.{name}")).join(", ")
}

// Here and below, `at` is where a report starts in the reply, as in "shifts.0.".
pub fn pooled(reply: Reply, at: Str = "") -> Text {
  figures(reply, "{at}estimates.0.pooled", ["low", "middle", "high"])
}

pub fn cutoff(reply: Reply, at: Str = "") -> Text {
  is_met = json.decode<Bool>(reply.json_at("{at}cutoff_met"))
  "{figure(reply, "{at}cutoff_used")}, {if is_met { "met" } else { "lowered" }}"
}

pub fn weights(reply: Reply, at: Str = "") -> Text {
  count = reply.int_at("{at}scores.size")
  List.filled_by(count, expert => figure(reply, "{at}scores.{expert}.weight")).join(", ")
}

pub fn intervals(reply: Reply, path: Str) -> Text {
  names = ["up_to_low", "low_to_middle", "middle_to_high", "above_high"]
  figures(reply, "{path}.intervals", names)
}

pub fn score(reply: Reply, path: Str) -> Text {
  "{intervals(reply, path)}; {figures(reply, path, ["calibration", "information"])}"
}
