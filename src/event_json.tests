// Each event as a client would send it. These spell out README.md's names, and don't encode an
// `Event`, so that a test notices a renamed field and can send a value that's out of range.
import json { Json }

fn event(kind: Str) -> json.Writer { json.object().put("type", kind) }

// Leaves out a field that's none.
fn finish_with<T: Json>(take body: json.Writer, name: Str, field: T?) -> Text {
  if field is some(value) { body.put(name, value).finish() } else { body.finish() }
}

pub fn supply(liters: Int, depot: Text? = none) -> Text {
  finish_with(event("supply").put("liters", liters), "depot", depot)
}

pub fn tank_level(liters: Int) -> Text { event("tank_level").put("liters", liters).finish() }

pub fn depot_level(depot: Str, liters: Int) -> Text {
  event("depot_level").put("depot", depot).put("liters", liters).finish()
}

pub fn pick_up(liters: Int) -> Text { event("pick_up").put("liters", liters).finish() }
pub fn cache(liters: Int) -> Text { event("cache").put("liters", liters).finish() }
pub fn delivery(liters: Int) -> Text { event("delivery").put("liters", liters).finish() }

pub fn burn(liters: Int, reason: Str = "storm") -> Text {
  event("burn").put("liters", liters).put("reason", reason).finish()
}

pub fn arrival(waypoint: Str, tank_liters: Int? = none) -> Text {
  finish_with(event("arrival").put("waypoint", waypoint), "tank_liters", tank_liters)
}

pub fn progress(leg_to: Str, km: Int, tank_liters: Int? = none) -> Text {
  finish_with(event("progress").put("leg_to", leg_to).put("km", km), "tank_liters", tank_liters)
}

pub fn snow(leg_to: Str, kind: Str) -> Text {
  event("snow").put("leg_to", leg_to).put("snow", kind).finish()
}

pub fn sled(name: Str, is_hitched: Bool) -> Text {
  event("sled").put("name", name).put("is_hitched", is_hitched).finish()
}

pub fn turn(heading: Str) -> Text { event("turn").put("heading", heading).finish() }
pub fn heating(hours: F64) -> Text { event("heating").float("hours", hours).finish() }

pub fn detour(km: Int, kind_of_snow: Str, days: Int? = none) -> Text {
  finish_with(event("detour").put("km", km).put("snow", kind_of_snow), "days", days)
}

pub fn use_burned(use: Int, liters: Int? = none) -> Text {
  finish_with(event("use_burned").put("use", use), "liters", liters)
}

pub fn use_canceled(use: Int) -> Text { event("use_canceled").put("use", use).finish() }
pub fn reversal(entry: Int) -> Text { event("reversal").put("entry", entry).finish() }
