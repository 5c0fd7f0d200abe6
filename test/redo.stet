// The settlements that README.md has an operator repeat after a restore. Keep the two in step.
// Both restore.stet and the scenes in src/ follow this.
import json

// `through` is only for an acceptance.
pub data Settlement { flag: Text, action: Text, through: Text? = none }

pub fn Settlement.body(self) -> Text {
  var body = json.object()
  if @action != "clear" { body = body.put("reason", "restored") }
  if @through is some(last) { body = body.put("through", last) }
  body.finish()
}

// A line of the built server's log begins with its time, and one in a scene doesn't.
fn settlement_in(line: Str) -> Settlement? {
  (_, rest) = line.cut_text("flag ")
  match (try rest).words().list() {
    [flag, "cleared", "by", _] => Settlement { flag, action: "clear" }
    [flag, "confirmed", "by", _] => Settlement { flag, action: "confirm" }
    [flag, "accepted", "through", last, "by", _] => Settlement {
      flag,
      action: "accept",
      through: last,
    }
    else => none
  }
}

// `open_flags` has the ids that GET /flags lists on the restored server, latest start first.
pub fn settlements(log: [Text], open_flags: [Text]) -> List<Settlement> {
  logged = log.filter_map(line => settlement_in(line))
  acceptances = logged.filter(settlement => settlement.action == "accept")
  logged.filter(settlement => settlement.action != "accept")
    + open_flags.flat_map(flag => acceptances.filter(acceptance => acceptance.flag == flag))
}
