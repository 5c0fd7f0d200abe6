// Starts on before_tolerance/, which was saved by the last build whose jobs had no tolerance.
//
// Its job sync has a threshold of 5, a window of 5 and a minimum history of 3. June 1 to 4 took
// 599,900, 600,000, 600,100 and 600,501 ms. Its job etl has an unscored run and then a normal one.
import io
import json { Json }
import web
import ./served

const old_files = embed "before_tolerance/"

data Run is Json { status: Text }
data Runs is Json { runs: List<Run> }

// Oldest start first.
fn runs_of(engineer: web.Client, job: Str) -> List<Run> {
  engineer.get_json<Runs>("/runs?job={job}").runs.reversed()
}

fn main() {
  io.make_folders("data")
  for (name, bytes) in old_files { io.save("data/{name}", bytes) }
  server = served.start()
  (engineer, _) = served.sign_in()

  unscored = Run { status: "unscored" }
  flagged = Run { status: "flagged" }
  if runs_of(engineer, "sync") != [unscored, unscored, unscored, flagged]
      or runs_of(engineer, "etl") != [unscored, Run { status: "normal" }] {
    panic("the runs aren't as they were saved")
  }

  served.stop(server)
}
