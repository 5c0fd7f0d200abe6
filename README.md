# Job Runtime Anomaly Flagger

This is an HTTP service for engineers who run many batch jobs, and want to hear when one suddenly
takes far longer, or far shorter, than usual.

Schedulers report each finished run. The service compares its duration with the job's *baseline*,
which is the median and the median absolute deviation (MAD) of the job's recent unflagged runs. The
MAD says how far those runs usually are from their median. A run that's too many MADs away is
*flagged*, and stays out of the baseline unless an engineer clears or accepts it. So a burst of slow
runs can't make itself look normal. Engineers can follow the flags as they happen, and download them
as a spreadsheet for a weekly review.

The main rules for scoring runs and settling flags are proved. Reading requests, knowing who sent them,
writing replies and surviving crashes are only tested. [The last section](#whats-proved-and-whats-tested)
has the details. Read the [limits](#limits) before you rely on the service.

## Try it

You need Stet, Python 3, and curl 7.82 or later. Build the server and start it:

    stet build
    ADMIN_NAME=root ADMIN_PASSWORD='a long password' tmp/main

That creates the first admin, listens on 127.0.0.1:8080 and keeps its data in data/. In another shell,
log in and make a key for a scheduler. These lines print nothing:

    url=127.0.0.1:8080
    field() { python3 -c "import json, sys; print(json.load(sys.stdin)['$1'])"; }
    token=$(curl -s $url/login --json '{"name": "root", "password": "a long password"}' | field token)
    engineer() { curl -s -w '\n' -H "Authorization: Bearer $token" "$@"; }
    key=$(engineer $url/keys --json '{"label": "cron", "password": "a long password"}' | field key)
    report() {
      curl -s -w '\n' -H "Authorization: Bearer $key" $url/runs \
        --json '{"job": "backup", "started_at": "'$1'T02:00:00Z", "duration_ms": '$2'}'
    }

Have the job `backup` scored once it has three runs. Then report three usual runs and a slow one:

    engineer -X PUT "$url/job?name=backup" --json '{"threshold": 5, "window": 30, "min_history": 3}'
    report 2027-01-01 59000 | field status
    report 2027-01-02 60000 | field status
    report 2027-01-03 61000 | field status
    report 2027-01-04 95000 | field status

You'll see the job with its settings as a line of JSON, then `unscored` three times, and then
`flagged`. Now list the open flags:

    engineer $url/flags

The reply is a line of JSON with one flag. Its `baseline` has a median of 60,000 ms and a MAD of
1,000 ms, so its `mads_from_median` is 35.00, where the threshold is 5. Suppose that it was a false
alarm. Clear it, and download that week's spreadsheet:

    id=$(report 2027-01-04 95000 | field id)  # The same report again just returns the saved run.
    engineer -X POST $url/flags/$id/clear | field status
    engineer "$url/flags.csv?from=2027-01-04&to=2027-01-10"

You'll see `cleared`, and then a header and one row, which begin like this:

    job,started_at,status,duration_ms,median_ms,mad_ms,mads_from_median,threshold,baseline_runs,…
    "backup","2027-01-04T02:00:00.000Z","cleared","95000","60000","1000","35.00","5.00","3",…

Stop the server with Ctrl-C. To see the same replies again, delete data/ first.

## Everyday use

An admin adds the engineers and makes the schedulers' keys, and is an engineer too. All engineers
share all jobs, and any key may report any job.

### Choosing a job's settings

A job that reports a run before it has settings gets the defaults. New settings only affect later
reports, so open flags stay open.

| Setting | Default | What it means |
|-|-|-|
| `threshold` | 5 | A run is flagged if it's more than this many MADs from the median, slower or faster |
| `window` | 30 | The baseline has at most this many runs |
| `min_history` | 10 | A run is `unscored`, and can't be flagged, until the job has had this many |
| `tolerance_ms` | 0 | A difference of up to this many milliseconds is too small to flag |

The MAD is zero when most of the baseline's runs took exactly the same time. Any run that differs from
the median is then flagged, whatever the threshold and the tolerance.

### Ignoring small differences

A very steady job has a small MAD, so a second or two can be enough to flag it. If you know how much
time matters for a job, give that as its `tolerance_ms`:

    engineer -X PUT "$url/job?name=index" \
      --json '{"threshold": 5, "window": 30, "min_history": 10, "tolerance_ms": 3000}'

A run that's past the threshold is then `normal` if it's no more than 3 s from the median, slower or
faster. The tolerance isn't added to what the threshold allows. It's a whole number from 0 to 10^12,
and a job keeps its tolerance if later settings leave it out or give null, so send 0 to turn it off.

### Settling a flag

A flag is settled once, in one of three ways, and that can't be undone.

| If the run was | Then | Its status becomes | Later baselines |
|-|-|-|-|
| A false alarm, and the job is as it was | Clear it | `cleared` | May have it |
| A real incident, such as a full disk | Confirm it, with a reason | `confirmed` | Never have it |
| The first since the job changed for good | Accept it, with a reason | `accepted` | Start from it |

An acceptance also names the last run that you've looked at, as `through`, and accepts every open flag
of that job from the first run to that one, up to 1,000. So confirm any incident among them first. The
job's `baseline_from` becomes the first run's start, unless it's already later, and its baseline
leaves out the runs before that. It may then go unscored for some runs, as the [limits](#limits) say.

### Following flags on a dashboard

The dashboard's page isn't part of this program, which serves what one needs.

A dashboard gets its starting position from `GET /events`, and then reads `/flags`. From then on it
asks for `/events?after=NEXT`, with the `next` of the last reply. That's a long poll: it answers the
moment a run is flagged or settled, or with no events after 25 seconds. Each event carries the run
with its new status, and a dashboard that was away is sent what it missed, 100 events at a time.

### Downloading the spreadsheet

`GET /flags.csv?from=2027-01-04&to=2027-01-10` has a row for each flagged run that started on those
days, oldest start first, whether its flag is open or settled. The days are in UTC, and both are
included.

## Routes

Bodies are JSON. Send a session's token or a scheduler's key as `Authorization: Bearer …`.

| Who | Route | What it does |
|-|-|-|
| Scheduler | `POST /runs` | Scores and saves `{job, started_at, duration_ms}`, and returns the run |
| Engineer | `GET /flags` | Lists open flags, latest start first. Add `?include_cleared=true` for all |
| Engineer | `POST /flags/:id/clear` | Clears a false alarm, so that the run can count in the baseline. Takes no body, or `{}` |
| Engineer | `POST /flags/:id/confirm` | Confirms a real incident, with `{reason}` |
| Engineer | `POST /flags/:id/accept` | Accepts a lasting change at this run, with `{reason, through}` |
| Engineer | `GET /events?after=…` | Waits for runs to be flagged or settled |
| Engineer | `GET /flags.csv?from=…&to=…` | Downloads the flags of the runs that started on those days |
| Engineer | `GET /jobs`, `GET /job?name=…` | Shows jobs, with their settings, current baselines and `baseline_from` |
| Engineer | `PUT /job?name=…` | Sets `{threshold, window, min_history}` and optionally `tolerance_ms` |
| Engineer | `GET /runs?job=…` | Lists a job's runs, latest start first |
| Engineer | `POST /password`, `POST /logout` | Changes `{password, new_password}`, or ends the session |
| Admin | `POST /engineers`, `GET /engineers`, `DELETE /engineers/:id` | Adds `{name, password}` or lists engineers, or removes one or an earlier admin |
| Admin | `POST /keys`, `GET /keys`, `DELETE /keys/:id` | Makes `{label, password}`, lists or revokes schedulers' keys |
| Anyone | `POST /login`, `GET /healthz` | Returns a token for `{name, password}`, or checks the server |

A run's `status` is `unscored`, `normal`, `flagged`, `cleared`, `confirmed` or `accepted`. A scored
run also has the `baseline`, `threshold` and `tolerance_ms` that it was judged by, and
`mads_from_median`. A cleared or accepted one has `cleared_by` and `cleared_at`, and a confirmed one
has `confirmed_by` and `confirmed_at`. A confirmed or accepted one has its `reason`, of 1 to 200 bytes
of printable text. A field that doesn't apply is null.

Lists of flags, jobs and runs come in pages of `limit` (50, or up to 200). Pass a page's `next` as
`cursor` to get the following one.

## Limits

**Open flags breed false alarms.** A flagged run stays out of the baseline, so the MAD shrinks and more
runs are flagged. Once it's zero, only runs equal to the median get in. Take ten-minute jobs that vary
by about a second and are timed in whole seconds. After a year of nightly runs on the default settings,
about 60% of nights are flagged if the flags are left open, and 5% if they're cleared. Noisier jobs
timed in milliseconds do as badly with a window of 5, or a threshold of 2.

- Clear false alarms, and don't just leave them open.
- Have schedulers report real milliseconds, and not whole seconds.
- Avoid a window or a threshold that's much smaller than the defaults, 30 and 5.
- Don't count on a tolerance to stop this, since it has no effect while the MAD is zero.

**Some slow runs are never flagged.** An unscored run enters the baseline however slow it is, unless
it started before `baseline_from`. So look such runs over in `GET /runs`.

- After an acceptance, a job goes unscored until it has its minimum history from `baseline_from` on,
  not counting open or confirmed flags.
- A late report that started before `baseline_from` is unscored too.
- Accepting a flag whose start is ahead of the clock leaves the job's runs unscored until then, since
  they start before its `baseline_from`. A start can be up to a day ahead.
- Raising a job's minimum history above its count of runs leaves the next runs unscored.
- A tolerated run enters the baseline, so a job that drifts a little at a time may never be flagged.
- Two real runs of a job with the same start count as one, and the second is never scored. If its
  duration differs, its report gets 409.

**The server can fill up.** Every run is kept in memory as well as on disk, at about 300 to 800 bytes
each. Runs never expire, and a key has no quota.

- A full server answers reports with 507, while reads go on. Restart it with a higher `STET_MEMORY`.
- On a full server, an engineer's settlement may get 507 where an admin's works. With
  `STET_MEMORY=64M`, logins then get 503 too.
- `GET /healthz` answers 200 even while every report is refused, so it can't tell a monitor that runs
  are no longer being scored.

**A restore loses some of what came after its backup.** [Its steps](#restoring-a-backup) end with what
the log can't redo.

## Operating the server

Set `HOST` and `PORT` to change where the server listens, `DATA` to change its data folder, and `HOSTS`
to the names that it's reached by. `STET_MEMORY=2G` sets its memory limit.

### Changing releases

Data from earlier releases opens as it is. To go back to a release that could only clear flags,
restore a backup. Don't force it to open newer data, since it would take confirmed runs for cleared.
A release that has no tolerances also refuses the data once a job has been given one.

### Replacing an admin

An admin can only be removed by one who was added later. So when one leaves, or their password is
stolen:

1. Restart with a new `ADMIN_NAME` and `ADMIN_PASSWORD`. Choose a name that no engineer has, and that
   was never an `ADMIN_NAME`, or nobody is added. The log then has a warning, unless the name is a
   working admin's, which makes it an ordinary restart.
2. Log in as the new admin, and find the old one's `id` in `GET /engineers`.
3. Send `DELETE /engineers/:id`. That ends their sessions, and they can't log in again.
4. Look over `GET /keys`, where each key's `creator` is its maker's id. Their keys still work, so that
   nightly reports don't stop. For any that they may have kept, give its scheduler a new key, and
   revoke the old one with `DELETE /keys/:id`.
5. Look over `GET /engineers`. The engineers that they added are still there, so remove any that you
   don't know. An admin chooses each engineer's first password, so have the rest change theirs.

### Restoring a backup

A backup is a copy of the stopped server's data folder. Keep the log too, which goes to standard error,
since a backup knows of nothing that came after it. **A restore brings back removed admins and
engineers, revoked keys, old passwords and ended sessions,** and reopens flags that were settled. So
follow all of these steps, with the log's lines from the time of the backup on:

1. Stop the server, and put a copy of the backup in place of its data folder.
2. Start it where only you can reach it: with `HOST=127.0.0.1`, and a `PORT` that no proxy, scheduler
   or dashboard uses. Start once as each admin who's left, oldest first, with their latest password or
   a new one as `ADMIN_PASSWORD`. That adds again any whom the backup lacks. **Never start with a
   removed admin's name,** now or later, since the backup may not know that it was used.
3. Log in as the last of them. If you can't, or step 4 gets a 403, restart with an `ADMIN_NAME` that
   was never used, and go on as that admin.
4. Shut out again what has come back. A 404 means that the backup doesn't have it, or it's gone already.

   | For each line with | What's back | Send |
   |-|-|-|
   | `key ID revoked by` | The key | `DELETE /keys/ID` |
   | `engineer ID removed by` | That engineer or admin, with their password and sessions | `DELETE /engineers/ID` |
   | `ID has a new password` | Their old password, and its sessions | `DELETE /engineers/ID` |
   | `POST /logout caller ID` | The session that they ended | `DELETE /engineers/ID` |

   Save `GET /engineers` first, for their names. The last two rows remove people who should stay, as
   an admin has no other way to end a password or a session. Afterward, look over `GET /engineers` and
   `GET /keys` for any that a gap in the log has left.
5. Repeat each `flag ID cleared by` with `POST /flags/ID/clear`, and each `flag ID confirmed by` with
   `POST /flags/ID/confirm` and a `reason`. One that gets 404 is from after the backup. **Don't go on
   while any of these flags is still in `GET /flags`,** or an acceptance may take it.
6. Go down every page of `GET /flags`, which has the latest start first. For each flag that has a line
   `flag ID accepted through LAST by`, send `POST /flags/ID/accept` with a `reason`, and LAST as
   `through`. Skip one that gets 400 `bad_through`, as LAST is from after the backup. Don't go by the
   log's order, which may not be the one that they were saved in.
7. Add again whoever should have an account and now has none: those from step 4's last two rows, and
   engineers who were added since the backup. Give each a new password. An admin needs a start with a
   new `ADMIN_NAME`. Keys made since the backup are gone, so give those schedulers new ones.
8. Only now, restart on the usual `HOST` and `PORT`, as an admin who's still there.

Each flag then has the status that it had, and each job the `baseline_from`, wherever the log has the
settlements and the backup has their runs. **The log can't redo:**

- Settings. Jobs have the ones that they had at the backup.
- Reasons, or who settled a flag and when. A repeat has your reason, your name and the time now.
- Runs from after the backup. One that's reported again gets a new id and is scored afresh, so even a
  confirmed incident may go unscored and enter the baseline. Look them over in `GET /runs`.
- A settlement that names such a run, as its flag or as `through`. It's left for an engineer to make
  again, who should confirm any incident before accepting a range around it.
- A change that was saved just as the server crashed, which may have no line. Nor is there one when a
  login ends the least recently used of a person's 20 sessions.

## What's proved, and what's tested

The proofs take the store's library at its word. They're about what's saved and what's read back, and
stop short of HTTP: reading a request, knowing its caller, and writing JSON or CSV are only tested.

**These are proved of scoring:**
- The median and the MAD are exact. The median of an odd-length window is one of its values, and
  for an even length it's the midpoint of the middle two, with a half rounded up.
- When the MAD isn't zero, a scored run is flagged exactly when it's further from the median than both
  the threshold and the tolerance allow. With a tolerance of 0, the threshold alone decides.
- When the MAD is zero, a scored run is flagged exactly when it differs from the median, whatever the
  tolerance.
- For the run being scored, all that a tolerance can do is turn a flag into `normal`. It never does
  that to a run that's slower, or faster, than the whole window by more than the tolerance. Nothing
  like this holds for later runs: a tolerated run enters their baseline, which can hide a flag or
  raise one.
- A baseline has only *usable* runs: that job's saved runs, except those with an open or confirmed
  flag and those that started before `baseline_from`. It has all of them, or the latest that fit in
  the window. That they come once each, latest first, is checked on every call.
- A run goes unscored if its job has fewer saved runs than the minimum history, or no usable run.
  After an accepted change, it also does if it started before `baseline_from`, or if the job has fewer
  usable runs than the minimum history. Every other run is scored.

**These are proved of every route,** including any that's added later:
- A new run is saved with the verdict that it's due by those rules, from the runs and settings as
  they were just before that change. This isn't checked again at run time.
- A new run starts on a day that a spreadsheet can be asked for.
- No saved run is removed, or has its report or verdict changed.
- Only an open flag is settled, under the id of a caller who has an engineer's account, and how it
  was settled never changes.
- A job's `baseline_from` is only moved by an engineer, and never goes back or is removed.

**These are proved of the functions that today's routes call:**
- A repeated report finds the saved run that has its job and start time.
- Recording a run changes no other run and no settings, except that a new job gets the defaults.
- Any open flag can be cleared or confirmed, which changes only that run. Settling a flag the same
  way again leaves it as it was. Settling it another way is refused, as is a run that wasn't flagged.
- An acceptance gives its reason to every open flag of the job from its run's start to `through`'s,
  and changes no other run and no settings. It moves that job's `baseline_from` to its run's start,
  unless that's already later, and moves no other job's. A refusal or a repeat changes nothing.
- An open flag's acceptance is refused only for a bad `through`, or for finding over 1,000 flags. That
  it counts each of them once is only tested.
- A run is shown as it was saved: its report, status, baseline, threshold, tolerance, distance from
  the median and reason, and who settled it and when. That the right name and time were saved is only
  tested.
- New settings are the ones that were sent, and keep the current tolerance if none was sent. Looking
  up that tolerance, and saving the settings, are only tested.
- A new admin's role is higher than that of every account that was found. Finding them all is only
  tested.
- A spreadsheet has rows only for flags, open or settled, that started on its days. A finished one has
  every such flag that was saved before the download began, whatever is saved meanwhile. That they
  come once each, oldest start first, is checked on every download. That a download finishes, that
  its cells are right and that a run's id is never empty are only tested.
- A reply from the feed has every saved flag and settlement after the client's position, up to its
  `next`, and no event outside that range. The id of a saved event is never refused as a position.
  The rest is only tested: that a new dashboard starts at the latest event, that `next` moves on, that
  events come once, in order and with the right contents, and that a waiting client is woken.

**These are checked at every change,** which isn't saved if a check fails:
- A job has one run for each start time.
- Only an engineer chooses a job's settings.
- A new flag or settlement comes after all the earlier ones in the feed, so that it can't land behind
  a dashboard's position.

**The rest is only tested:**
- Each route refuses those who may not call it, and only an admin can tell that a key was made.
- An admin can remove just the earlier admins, and a removed one can do nothing more, even in a request
  that's under way or after a restart.
- A start warns about the admin's name just when no working admin has it.
- No route logs a key, a token or a password, and a reason isn't logged.
- Each route passes on what it was sent, and the lists and their pages are right. All of the replies
  about jobs and runs, the feed and the spreadsheet are compared with a plain model on generated
  histories (src/replies.tests).
- A request to settle a flag with a bad body gets 400 and changes nothing. That's tried on generated
  bodies.
- An acknowledged run survives crashes, disk faults, retries and simultaneous reports.
- An acceptance is saved whole or not at all through crashes and disk faults, and its events come
  oldest start first.
- The steps for a restore give back each flag's status and each job's `baseline_from`. That's tried on
  generated histories with a shuffled log, and after 1,000 races on the built server.
- Those steps shut out every password, token and key that had been changed, logged out of, removed or
  revoked. That's tried on generated histories. The tests follow a copy of the steps, in
  src/operator.tests and test/redo.stet.
- Data from before flags could be confirmed or accepted still opens (test/upgrade_confirm_accept.stet).
  Data from before tolerances opens with 0 on its jobs and scored runs (test/upgrade_tolerance.stet).
- The built server takes the largest window and the largest acceptance, exports 270,000 flags in a
  sheet of over 128 MiB, and still exports when it's short of memory or other downloads have stalled
  (test/).

To check all of that, run `stet prove --thorough` and then `stet test --thorough --scripts`. They leave
out slow/heavy_reads.stet, which fills a server and then makes the costliest request to each route
that reads runs. To run it:

    stet build && stet build slow/heavy_reads.stet --dev -o tmp/heavy_reads
    top=$PWD; cd "$(mktemp -d)"
    PROGRAM=$top/tmp/main PORT=8123 URL=http://127.0.0.1:8123 $top/tmp/heavy_reads 2> log
