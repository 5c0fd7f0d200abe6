// The requests that README.md has an operator send after a restore, to settle flags again. Keep the
// two in step. Both restore.stet and the scenes in src/ follow this.
import json

// A POST to /flags/FLAG/ACTION. `through` is only for an acceptance.
pub data Request { flag: Text, action: Text, through: Text? = none }

pub fn Request.body(self) -> Text {
  var body = json.object()
  if @action != "clear" { body = body.put("reason", "restored") }
  if @through is some(last) { body = body.put("through", last) }
  body.finish()
}

// A line of the built server's log begins with its time, and one in a scene doesn't.
fn request_in(line: Str) -> Request? {
  (_, rest) = line.cut_text("flag ")
  match (try rest).words().list() {
    [flag, "cleared", "by", _] => Request { flag, action: "clear" }
    [flag, "confirmed", "by", _] => Request { flag, action: "confirm" }
    [flag, "accepted", "through", through, "by", _] => Request { flag, action: "accept", through }
    else => none
  }
}

// `open_flags` has the ids that GET /flags lists on the restored server, latest start first.
pub fn requests(log: [Text], open_flags: [Text]) -> List<Request> {
  logged = log.filter_map(line => request_in(line))
  acceptances = logged.filter(request => request.action == "accept")
  logged.filter(request => request.action != "accept")
    + open_flags.flat_map(flag => acceptances.filter(acceptance => acceptance.flag == flag))
}
