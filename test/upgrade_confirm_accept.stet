// Starts on before_confirm_accept/, which was saved by the last build whose flags could only be
// cleared.
//
// Its job backup has a threshold of 5, a window of 5 and a minimum history of 3. June 1 to 3 took
// 59, 60 and 61 s. June 4 to 7 took 84, 300, 86 and 85 s and were flagged, and root cleared June 7.
import io
import json { Json }
import ./served { Baseline }

const old_files = embed "before_confirm_accept/"

// What that build told a new dashboard, after the clearance.
const position: Str = "06647cf9618c903814d2c835cf5c5e06"

data Run is Json { id: Text, status: Text, cleared_by: Text?, reason: Text? }
data Runs is Json { runs: List<Run> }
data Job is Json { baseline: Baseline }
data Event is Json { id: Text, run: Run }
data Batch is Json { events: List<Event>, next: Text }

fn main() {
  io.make_folders("data")
  for (name, bytes) in old_files { io.save("data/{name}", bytes) }
  server = served.start()
  (engineer, _) = served.sign_in()

  runs = engineer.get_json<Runs>("/runs?job=backup").runs.reversed()
  if runs.map(run => run.status).join(" ")
      != "unscored unscored unscored flagged flagged flagged cleared" {
    panic("the runs aren't as they were saved")
  }

  if runs[6].cleared_by != "root" or runs[6].reason is not none {
    panic("the clearance isn't as it was saved")
  }

  feed = engineer.get_json<Batch>("/events?after=0")
  if feed.events.size != 5 or feed.next != position { panic("the feed isn't as it was saved") }

  june_4 = runs[3].id
  if served.accept(engineer, june_4, june_4, "new index") != 200 {
    panic("an old flag was refused")
  }

  accepted = Run { id: june_4, status: "accepted", cleared_by: "root", reason: "new index" }
  if engineer.get_json<Batch>("/events?after={position}").events.map(event => event.run)
      != [accepted] {
    panic("the dashboard didn't get just the acceptance")
  }

  expected = Baseline { runs: 2, median_ms: 84_500, mad_ms: 500 }
  if engineer.get_json<Job>("/job?name=backup").baseline != expected {
    panic("the baseline isn't June 4 and the old clearance")
  }

  served.stop(server)
}
