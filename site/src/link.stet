// Packs a plan into the part of a link that follows the `#`, which is never sent to a server.
import codec
import json
import ./plan { Plan }

pub const prefix = "plan="

pub fn pack(plan: Plan) -> Text { "{prefix}{codec.base64_url(json.encode(plan))}" }

// A link's numbers and its quotes' names are held to the same limits as the forms', since those are
// on the plan's types. Its loads' names and its currency can be any text.
pub fn unpack(fragment: Str) -> Plan? {
  bytes = try codec.from_base64_exact(try fragment.strip_prefix(prefix), codec.base64_url_safe)
  json.try_decode<Plan>(try bytes.utf8())
}

test "a plan comes back from its link" (school: Plan) { expect unpack(pack(school)) == school }

test "a link can't break the rules" {
  (allowed, forbidden) = each(
    (`"charging_loss":15`, `"charging_loss":0`),
    (`"battery":"v12"`, `"battery":"v48"`),
    (`"Quote 1"`, `""`),
    (`"Quote 1"`, `" Quote 1"`),
    (`"id":"first"`, `"id":"first","battery_life":0`),
    (`"reserve":50`, `"reserve":50,"stock":0`),
    (`"reserve":50`, `"reserve":50,"stock":1000`),
    (`"count":16`, `"count":1.5`),
    (`"sun_hours":5.5`, `"sun_hours":55`),
  )
  edited = json.encode(plan.example()).replace(allowed, forbidden)
  expect unpack("{prefix}{codec.base64_url(edited)}") is none
}
