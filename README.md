# pubqueue

Simulates a coordinator that hands file conversions to workers, over a network that loses, delays
and repeats messages, while nodes stall, crash and restart. A conversion that times out is retried
under a higher attempt number. Each job is published at most once, and a repeated report gets the
same answer.

## Running it

    stet build -o tmp/pubqueue

    tmp/pubqueue run --seed 7                        # one run: each job's result, and the totals
    tmp/pubqueue run --seed 7 --jobs 2 --trace       # with every event
    tmp/pubqueue run --stalls 100 --max-time 6s      # heartbeats keep slow conversions alive
    tmp/pubqueue check --runs 10000 --loss 30        # many seeds, until one breaks a rule
    tmp/pubqueue record --seed 7 > tmp/run.script    # a run's steps, which you can edit
    tmp/pubqueue replay tmp/run.script
    tmp/pubqueue replay examples/superseded.script   # the spec's story, written by hand

`run --help` lists the options. The exit code is 0 if every rule held, 1 if one was broken, 2 for a
bad option or script, and 101 if the output couldn't be written. The same seed and options always
give the same run.

In the totals, `timed out` counts the attempts that timed out at least once, and `overran` those
that overran at least once. An attempt can time out again after a restart, and the trace shows every
timeout.

A run's time grows in step with its jobs, even with crashes throughout. These times are for
`run --faults-for 1000h`, and each is the best of three. 100,000 jobs take about 70 MB.

| With | 100,000 jobs | 200,000 | 1,000,000 |
|-|-:|-:|-:|
| the default faults | 0.3s | 0.6s | 3.2s |
| `--stalls 100 --max-time 6s` | 1.1s | 2.2s | 12s |
| `--loss 30 --repeats 50 --delays 40 --stalls 30 --crashes 10` | 1.3s | 2.8s | 16s |

## How it works

- An idle worker asks for work. The coordinator saves an assignment to its journal, and then sends
  it.
- The worker holds that attempt until it's published, cancelled or timed out. If it asks for work
  meanwhile, because the assignment was lost or it has restarted, it's sent the same assignment
  again. That isn't a new attempt, and the timeout runs on. examples/resend_*.script show the cases.
- The worker reports its output, and repeats the report until it's answered. It saves nothing.
- If the report is from the job's current attempt, the coordinator saves the publication, and then
  sends a receipt. Otherwise it sends the original receipt again, or a refusal.
- After `--timeout` (1s), the job goes to the next worker that asks, under the next attempt number.
  When the last of its `--attempts` (5) times out, the job is given up for good.
- A restarted coordinator rebuilds itself from the journal, and gives each attempt that was under
  way a whole new timeout. Timeouts aren't saved, so one that had timed out may get a new one too.
  NOTES.md has the order of retries.
- What a restart has read of the journal is kept as a checkpoint, so the next only reads the rest.

In a random run, each node's timer ticks every 200ms. A message takes up to 10ms, or up to 2s if
it's delayed. A conversion takes up to 400ms, or up to 5s if it stalls. A node that crashes is down
for up to 2s. The faults stop after `--faults-for` (1m), so every run ends. From then on no node
crashes, and only messages and conversions that were already under way can go wrong.

## Heartbeats

`--max-time TIME` turns heartbeats on, so that the coordinator can tell a slow worker from a dead
one. It's the longest that an attempt may be held, and can't be shorter than the timeout.
examples/beat_*.script show the cases.

- A converting worker sends a heartbeat at each tick. If it holds that attempt, the timeout begins
  again when the heartbeat arrives. Nothing is saved.
- Once a whole max-time has passed since its assignment, the attempt times out anyway, and is said
  to have overrun. A coordinator restart begins both times again.
- If the attempt is superseded, or its job has ended, the coordinator tells the worker to stop. The
  worker drops the conversion, and asks for work if it's idle. An attempt that has only timed out
  isn't stopped, since it may still publish.
- The totals gain a line, `beats`, which counts heartbeats sent, renewals, attempts that overran and
  conversions dropped.

### Choosing the two times

**The timeout is how long a worker may be silent,** and so about how long a dead worker's job waits.
Workers tick every 200ms, so it has to be longer than 200ms and a message each way. That makes it
221ms if nothing is lost or delayed, and no node crashes. With less, even 220ms, a healthy worker
can time out. Add 200ms for each heartbeat in a row that may be lost or late. The default of 1s
survives three.

**The max-time is how long a conversion may take,** and so how long a worker that hangs but still
sends heartbeats keeps its job. Make it longer than the slowest conversion that you want to finish,
with a few ticks to spare for a lost assignment or report. Stalls here take up to 5s, so 6s suits.
If many attempts overran, it's too short. A longer one doesn't keep a dead worker's job waiting.

## Scripts

A script begins with a line like `setup jobs 1 workers 2 timeout 1s attempts 3`, which may end with
`max-time 5s` to turn heartbeats on. It then has one step on each line. A line ends with LF, CR LF
or a lone CR, in any mix, and `#` begins a comment. Nothing happens unless a step says so. A node is
`coordinator`, `w1`, `w2` and so on, and messages are numbered as they're sent, which the replay
shows. A script may stop anywhere, even if it's a recording, so a replay doesn't check that the jobs
end: one that's cut short still says that every rule held, and its totals show the unfinished jobs.

| Step | What happens |
|-|-|
| `wait 500ms` | Time passes. |
| `tick NODE` | A worker asks for work, or sends its reports and heartbeat. The coordinator checks its deadlines. |
| `deliver m3`, `lose m3` | The message arrives, or never does. |
| `repeat m3` | It arrives, and a copy stays in the network. |
| `finish w1 4711` | The worker's conversion ends, and it reports this output. |
| `crash NODE`, `restart NODE` | The node loses its memory, or starts again. |
| `crash coordinator before write` | It crashes at its next write, which is lost. |
| `crash coordinator after write` | It crashes once its next write is saved, and sends nothing. |
| `cancel job 2` | The coordinator calls the job off, if it's under way. |

### Cancelling a job

A job is under way from its first assignment until it ends, even while it's in line for a retry.
Only a script can cancel one. examples/cancel_*.script show the cases.

- The coordinator saves `job 2: cancelled after attempt 1`, naming the latest attempt, and sends
  nothing. A crash that's waiting for a write happens at this one too.
- The job ends at once, and counts as neither timed out nor given up. The totals count cancelled
  jobs, if there are any. Its worker no longer holds it, and may be given other work.
- A heartbeat for the job gets a stop, and a report is refused as `cancelled`. A report from an
  earlier attempt is still refused as `superseded`, so that its answer never changes.
- Without heartbeats, a cancellation doesn't stop a conversion. The worker carries on, and only
  finds out when its report is refused.
- If the job hasn't started or has ended, nothing changes: the coordinator says that it
  `can't cancel job 2`, and the replay goes on. If the setup has no such job, or the coordinator is
  down, the step is impossible, and the exit code is 2.

## What's proved

These hold for any messages that reach the coordinator, in any order, with any crashes. They assume
that a journal entry is written whole or not at all, and that the disk keeps it and the checkpoint.
They're about what the coordinator saves and sends, so a message may be out of date by the time it
arrives. A job's *current* attempt is its latest, until the job ends, even if that attempt has timed
out. See src/machine.stet.

- No job is published twice, and no two publications share a receipt number.
- A report is published only if it's from its job's current attempt, and then it always is, unless
  the coordinator is down or crashes first.
- A worker that repeats a report, for an attempt that it was given and with the same output, gets
  the same receipt or refusal every time.
- An attempt number is saved once for its job, and is only ever addressed to the worker that it was
  saved for. Of two assignments of a job that are sent, the later is an exact copy or has a higher
  number.
- An assignment is only sent while it's its job's current attempt, so never after the job is
  published, given up or cancelled. It's only sent when its worker asks, and is either a new attempt
  or the one that the worker holds.
- A worker that holds an attempt and asks a running coordinator for work is always sent it. Nothing
  is saved, so a crash that's waiting for a write doesn't happen then.
- Every receipt that's sent is on the disk, and nothing there is ever lost or changed.
- A restarted coordinator knows each job's last saved entry, and no entry that wasn't saved,
  whichever side of a write it crashed on.
- A job's attempts are saved as 1, 2, 3 and so on. It never gets more than the limit, and is only
  given up once it has had them all. An attempt counts even if its worker never hears of it.
- A job is never retried or given up until a whole timeout has passed since its last assignment was
  saved, by the coordinator's clock.
- A worker is never told to stop an attempt that could still publish, then or later. A heartbeat
  that reaches a running coordinator gets a stop exactly when the disk shows that its attempt is
  superseded or its job has ended. No heartbeat saves anything, or sets off a crash that's waiting.
- A job is only cancelled when that's asked for. If it's under way it then always is, unless the
  coordinator is down or crashes first.
- Once its cancellation is saved, a job is never published or assigned again, and nothing more is
  saved of it. Each answer to a report for it is a refusal, which says `cancelled` just for its
  latest attempt.

These are proved of one step at a time, in src/coordinator.stet and src/worker.stet. A *check* is
the coordinator looking at one worker's deadlines, as it does at each tick.

- No job that has started is dropped, even by a restart. Until it ends, its timeout is running or
  it's in line for a retry.
- A worker holds an attempt from its assignment until it's published or cancelled, or a check times
  it out. After a restart, it holds the latest of its attempts that are still current.
- A timeout and a max-time start when their attempt is assigned, and a restart starts both again.
  Every heartbeat for an attempt that's held starts its timeout again. Nothing else starts either
  again, however often a worker asks or sends heartbeats.
- A held attempt is only timed out once its timeout or its max-time has passed, and then a check
  always times it out. It overran if only the max-time had passed. Its job goes to the end of the
  line, or is given up if that was its last attempt.
- A heartbeat for an attempt that isn't held changes nothing at the coordinator.
- Cancelling a job sends nothing and times nothing out. If the job isn't under way, nothing changes.
  Every other job keeps its worker and its deadlines, or its order in line. That doesn't cover a
  restart afterward, when the freed worker's earlier job may leave the line and be held by it again.
- A worker that holds no job and asks for one gets the first in line that hasn't ended. If there's
  none, it gets the next new job, while any are left.
- A worker which stays up keeps a report, and repeats it at each tick, until it's answered.
- A converting worker ends each tick with one heartbeat, if they're on, and no other is sent. The
  only message that makes it drop a conversion is a stop for that very attempt, which always does.
  A stop leaves its reports as they were, and it asks for work if that stop made it idle.

And these of the checking (src/trial.stet, src/simulation.stet and src/main.stet):

- Each step of a run or a replay goes to the audit, which is described below. No command exits with
  0 once the audit has found a broken rule.
- A random run only passes if its totals show that every job has ended. `check` only exits with 0
  after as many runs as it was asked for, all of which passed.
- The totals never count more attempts as having overrun than as timed out, or more as timed out
  than as assigned. That each counts exactly once is only tested.

## What's only tested

- That the faults stop on time, and that every job is then published or given up.
- The order of retries over a whole run, and which jobs are in line after a restart. src/model.tests
  compares the machine with a plain model, across crashes.
- That an idle worker asks for work at each tick, converts what it's assigned, and reports that
  attempt with its output.
- That a worker ignores a copy of an assignment that it has taken, unless it has restarted.
- That the audit notices each kind of broken rule, that a stuck run is stopped, and that the totals
  are right.
- That a max-time turns the workers' heartbeats on, that runs without one are as they were before
  heartbeats, and that slow conversions are published on their first attempts.
- That the shortest timeout given above is enough. The tests read its figure from this page.
- That random runs cancel nothing.
- That a run's time grows in step with its jobs, in test/speed.sh.
- That the options reach the run, and that `check` tries the seeds that it names.
- That the coordinator's tick checks every worker, and that a step's events are all that it did.
- The simulated network and its clock, the scripts and their replay, and what's printed.

## What's checked at run time

Every run is checked as it goes by an audit (src/audit.stet), which sees only the events and shares
no logic with the coordinator. It checks the publications, the answers, the attempts and that none
times out before its timeout or max-time, working out the renewals for itself. It checks that a
worker which holds an attempt gets one copy for each request, and that no other copy is sent. It
checks that each heartbeat for an attempt that can't publish gets one stop, that no other stop is
sent, and that no worker drops a conversion that could still publish. It checks that a cancellation
names the latest attempt of a job that's under way, that none is refused for such a job, and that a
cancelled job is never published, assigned, timed out or ended again. It doesn't check the order of
jobs, that a worker obeys a stop, that a cancellation was asked for, or that a timeout or a max-time
comes on time. A random run also fails if its jobs stop ending.
