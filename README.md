# pubqueue

A document archive hands file conversions to a pool of workers, any of which may stall or die. When
a worker takes too long, a coordinator gives its job to another, so two workers may finish the same
job. pubqueue holds the rules which make sure that only one result is *published*, which means
recorded as the job's official result.

It converts no real files. It runs the coordinator and the workers on a simulated network that
loses, delays and repeats messages, while they crash and restart, and it checks the rules at every
step. Use it to see how the rules behave, or to try a timeout against a mix of faults.

## A first run

Build the program with `stet build -o tmp/pubqueue`. This command then simulates four jobs on three
workers. The seed chooses the faults, and the same seed and options always give the same run.

    $ tmp/pubqueue run --seed 19 --jobs 4
    job 1: published 3094 from w3, attempt 2, receipt 4
    job 2: published 9870 from w3, attempt 1, receipt 2
    job 3: published 4794 from w1, attempt 1, receipt 1
    job 4: published 2123 from w1, attempt 1, receipt 3
    jobs      4 published, 0 given up, 0 unfinished
    attempts  5 assigned, 1 timed out
    receipts  6 for repeated reports
    refusals  1 superseded
    messages  87 sent, 34 lost, 9 repeated
    crashes   1 of the coordinator, 0 of workers
    every rule held for 4.955s

The first lines give each job's result. Job 1's is 3094, a made-up number that stands for the
converted file. It came from worker w3 on the job's second attempt, and was the fourth result to be
published, so its receipt is number 4.

Add `--trace` to see why. Worker w2 stalled on attempt 1 and timed out, so w3 got attempt 2. The
coordinator saved w3's result, and crashed before it could answer. After its restart it sent w3 the
receipt, and refused w2's late report.

The last line is the verdict, with the simulated time that the run took. If a rule is broken, the
run stops there, and that line begins with `BROKEN` and names the rule.

### Reading the totals

- `jobs` says how the jobs ended. A job is given up when its last attempt times out. The line also
  counts cancelled jobs if a script cancelled any, and a script may leave jobs unfinished.
- `attempts` counts the attempts that were assigned, and those of them that timed out. One that
  times out again after a restart only counts once, though the trace shows every timeout. A copy of
  an assignment counts as a message, and not as an attempt.
- `beats` only appears when heartbeats are on. It counts the heartbeats that were sent, those that
  renewed a timeout, the attempts that overran at least once, and the conversions that a worker
  dropped when it was told to stop.
- `receipts` counts the receipts that were sent for a result that was already published.
- `refusals` counts the refusals that were sent, by their reasons. `superseded` means that the job
  has had a later attempt. `given up` and `cancelled` mean that the job ended that way.
  `different output` means that the winning worker restarted and reported another output, so the
  first one stands.
- `messages` counts all that were sent, those that were lost or reached a node while it was down,
  and the extra copies that the network delivered.
- `crashes` counts the coordinator's crashes and the workers'.

## The other commands

`check` simulates many seeds, and stops at the first that breaks a rule. If none does, it prints the
sum of their totals. `record` prints a run's steps as a script, which you can edit, and `replay`
plays a script and shows every event. examples/superseded.script tells the story of SPEC.md.

    tmp/pubqueue check --runs 10000 --loss 30
    tmp/pubqueue record --seed 19 --jobs 4 > tmp/run.script
    tmp/pubqueue replay tmp/run.script
    tmp/pubqueue replay examples/superseded.script

`tmp/pubqueue run --help` lists the options. The exit code is 0 if every rule held, 1 if one was
broken, 2 for a bad option or script, and 101 if the output couldn't be written.

A run's time grows in step with its jobs, even with crashes throughout. These times are for
`run --faults-for 1000h`, and each is the best of three. 100,000 jobs take about 70 MB.

| With | 100,000 jobs | 200,000 | 1,000,000 |
|-|-:|-:|-:|
| the default faults | 0.3s | 0.6s | 3.2s |
| `--stalls 100 --max-time 6s` | 1.1s | 2.2s | 12s |
| `--loss 30 --repeats 50 --delays 40 --stalls 30 --crashes 10` | 1.3s | 2.8s | 16s |

## How it works

- An idle worker asks for work. The coordinator saves an assignment to its *journal*, on a
  simulated disk, and then sends it. It names the job, the worker and the attempt's number.
- A job's latest attempt is *current* until the job ends, even if it has timed out. Only a current
  attempt may publish.
- The worker *holds* its attempt until it's published, cancelled or timed out. If it asks for work
  meanwhile, because the assignment was lost or it has restarted, it's sent the same assignment
  again. That isn't a new attempt, and the timeout runs on. examples/resend_*.script show the cases.
- The worker reports its output, and repeats the report until it's answered. It saves nothing.
- If the report is from the job's current attempt, the coordinator saves the publication, and then
  sends a receipt. Otherwise it sends the original receipt again, or a refusal.
- After `--timeout` (1s), the job goes *in line* for a retry. The next free worker that asks gets
  the first job in line, ahead of new jobs, under the next attempt number. When the last of its
  `--attempts` (5) times out, the job is given up for good.
- A restarted coordinator rebuilds itself from the journal. Timeouts aren't saved, so an attempt
  that had timed out may get a whole new one. NOTES.md says which attempts are held after a restart.
- What a restart has read of the journal is kept on that disk as a *checkpoint*, so the next restart
  only reads the rest.

In a random run, each node's timer ticks every 200ms. A message takes up to 10ms, or up to 2s if
it's delayed. A conversion takes up to 400ms, or up to 5s if it stalls. A node that crashes is down
for up to 2s. The faults stop after `--faults-for` (1m), so every run ends. From then on no node
crashes, and only messages and conversions that were already under way can go wrong.

## Heartbeats

`--max-time TIME` turns heartbeats on, so that the coordinator can tell a slow worker from a dead
one. It's the longest that an attempt may be held, and can't be shorter than the timeout.
examples/beat_*.script show the cases.

- A converting worker sends a heartbeat at each tick. If it holds that attempt, the timeout begins
  again when the heartbeat arrives. Nothing is saved.
- Once a whole max-time has passed since its assignment, the attempt times out anyway. It has
  *overrun* if its timeout hadn't run out too. A coordinator restart begins both times again.
- An attempt is *obsolete* if it's superseded or its job has ended. The coordinator answers each of
  its heartbeats with a stop, and the worker drops the conversion and asks for work if it's idle. An
  attempt that has only timed out isn't stopped, since it may still publish.

### Choosing the two times

**The timeout is how long a worker may be silent,** and so about how long a dead worker's job waits.
Workers tick every 200ms, so it has to be longer than 200ms and a message each way. That makes it
221ms if nothing is lost or delayed, and no node crashes. With less, even 220ms, a healthy worker
can time out. Add 200ms for each heartbeat in a row that may be lost or late. The default of 1s
survives three.

**The max-time is how long a conversion may take,** and so how long a worker that hangs but still
sends heartbeats keeps its job. Make it longer than the slowest conversion that you want to finish,
with a few ticks to spare for a lost assignment or report. Stalls here take up to 5s, so 6s suits.
If many attempts overran, it's too short. A longer one doesn't keep a dead worker's job waiting.

## Scripts

A script begins with a line like `setup jobs 1 workers 2 timeout 1s attempts 3`, which may end with
`max-time 5s` to turn heartbeats on. It then has one step on each line. A line ends with LF, CR LF
or a lone CR, in any mix, and `#` begins a comment. Nothing happens unless a step says so. A node is
`coordinator`, `w1`, `w2` and so on, and messages are numbered as they're sent, which the replay
shows. A script may stop anywhere, even if it's a recording, so a replay doesn't check that the jobs
end: one that's cut short still says that every rule held, and its totals show the unfinished jobs.

| Step | What happens |
|-|-|
| `wait 500ms` | Time passes. |
| `tick NODE` | A worker asks for work, or sends its reports and heartbeat. The coordinator checks its deadlines. |
| `deliver m3`, `lose m3` | The message arrives, or never does. |
| `repeat m3` | It arrives, and a copy stays in the network. |
| `finish w1 4711` | The worker's conversion ends, and it reports this output. |
| `crash NODE`, `restart NODE` | The node loses its memory, or starts again. |
| `crash coordinator before write` | It crashes at its next write, which is lost. |
| `crash coordinator after write` | It crashes once its next write is saved, and sends nothing. |
| `cancel job 2` | The coordinator calls the job off, if it's under way. |

### Cancelling a job

A job is under way from its first assignment until it ends, even while it's in line for a retry.
Only a script can cancel one. examples/cancel_*.script show the cases.

- The coordinator saves `job 2: cancelled after attempt 1`, naming the latest attempt, and sends
  nothing. A crash that's waiting for a write happens at this one too.
- The job ends at once, and counts as neither timed out nor given up. Its worker no longer holds it,
  and may be given other work.
- A heartbeat for the job gets a stop, and a report is refused as `cancelled`. A report from an
  earlier attempt is still refused as `superseded`, so that its answer never changes.
- Without heartbeats, a cancellation doesn't stop a conversion. The worker carries on, and only
  finds out when its report is refused.
- If the job hasn't started or has ended, nothing changes: the coordinator says that it
  `can't cancel job 2`, and the replay goes on. If the setup has no such job, or the coordinator is
  down, the step is impossible, and the exit code is 2.

## What's proved

`stet prove` proves these for any messages that reach the coordinator, in any order, with any
crashes. The proofs assume that a journal entry is written whole or not at all, and that the disk
keeps it and the checkpoint. They're about what the coordinator saves and sends, so a message may be
out of date by the time it arrives.

### The promises of SPEC.md

The claims for these are in src/machine.stet.

- **Each job is published at most once.** No two publications share a receipt number.
- **Only the current attempt may publish,** so a superseded worker is refused even if it reports
  first. The current attempt's report is always published, unless the coordinator is down or crashes
  first.
- **A repeated report gets the same answer.** A worker that repeats a report, for an attempt that it
  was given and with the same output, gets the same receipt or refusal every time.
- **A crash never causes an attempt number to be reused.** A number is saved once for its job, and
  is only ever addressed to the worker that it was saved for. Of two assignments of a job that are
  sent, the later is an exact copy or has a higher number.
- **A crash never causes a publication to be forgotten.** Every receipt that's sent is on the disk,
  and nothing there is ever lost or changed. A restarted coordinator knows each job's last saved
  entry, and no entry that wasn't saved, whichever side of a write it crashed on.

### The other rules of the coordinator

These hold over a whole run too, and their claims are also in src/machine.stet.

- An assignment is only sent while it's its job's current attempt, so never after the job is
  published, given up or cancelled. It's only sent when its worker asks, and is either a new attempt
  or the one that the worker holds.
- A worker that holds an attempt and asks a running coordinator for work is always sent it. Nothing
  is saved, so a crash that's waiting for a write doesn't happen then.
- A job's attempts are saved as 1, 2, 3 and so on. It never gets more than the limit, and is only
  given up once it has had them all. An attempt counts even if its worker never hears of it.
- A job is never retried or given up until a whole timeout has passed since its last assignment was
  saved, by the coordinator's clock.
- A worker is never told to stop an attempt that could still publish, then or later. A heartbeat
  that reaches a running coordinator gets a stop exactly when the disk shows that its attempt is
  superseded or its job has ended. No heartbeat saves anything, or sets off a crash that's waiting.
- A job is only cancelled when that's asked for. If it's under way it then always is, unless the
  coordinator is down or crashes first.
- Once its cancellation is saved, a job is never published or assigned again, and nothing more is
  saved of it. Each answer to a report for it is a refusal, which says `cancelled` just for its
  latest attempt.

### Each step of the coordinator or a worker

These are proved of one step at a time, in src/coordinator.stet, the two files that are its parts,
and src/worker.stet. A *check* is the coordinator looking at one worker's deadlines, as it does at
each tick.

- No job that has started is dropped, even by a restart. Until it ends, its timeout is running or
  it's in line for a retry.
- A worker that holds no job and asks for one gets the first in line that hasn't ended. If there's
  none, it gets the next new job, while any are left.
- A worker holds an attempt from its assignment until it's published or cancelled, or a check times
  it out. After a restart, it holds the latest of its attempts that are still current.
- A timeout and a max-time start when their attempt is assigned, and a restart starts both again.
  Every heartbeat for an attempt that's held starts its timeout again. Nothing else starts either
  again, however often a worker asks or sends heartbeats.
- A held attempt is only timed out once its timeout or its max-time has passed, and then a check
  always times it out. It overran if only the max-time had passed. Its job goes to the end of the
  line, or is given up if that was its last attempt.
- A heartbeat for an attempt that isn't held changes nothing at the coordinator.
- Cancelling a job sends nothing and times nothing out. If the job isn't under way, nothing changes.
  Every other job keeps its worker and its deadlines, or its order in line. That doesn't cover a
  restart afterward, when the freed worker's earlier job may leave the line and be held by it again.
- A worker which stays up keeps a report, and repeats it at each tick, until it's answered.
- A converting worker ends each tick with one heartbeat, if they're on, and no other is sent. The
  only message that makes it drop a conversion is a stop for that very attempt, which always does.
  A stop leaves its reports as they were, and it asks for work if that stop made it idle.

### The checking of a run

These are proved in src/trial.stet, src/tally.stet, src/simulation.stet and src/main.stet.

- Each step of a run or a replay goes to the audit, which is described below. No command exits with
  0 once the audit has found a broken rule.
- A random run only passes if its totals show that every job has ended. `check` only exits with 0
  after as many runs as it was asked for, all of which passed.
- The totals never count more attempts as having overrun than as timed out, or more as timed out
  than as assigned. That each counts exactly once is only tested.

## What's only tested

`stet test --scripts` runs the tests. They show these things for the cases that they try.

- The faults stop on time, and every job is then published or given up.
- Retries come in the right order over a whole run, and the right jobs are in line after a restart.
  src/model.tests compares the coordinator with a plain model of it, across crashes.
- The coordinator's tick checks every worker, and a step's events are all that it did.
- An idle worker asks for work at each tick, converts what it's assigned, and reports that attempt
  with its output. It ignores a copy of an assignment that it has taken, unless it has restarted.
- A max-time turns the workers' heartbeats on, and slow conversions are then published on their
  first attempts.
- The shortest timeout given above is enough, and the first run prints what's shown. The tests read
  both from this page.
- The audit notices each kind of broken rule, a stuck run is stopped, and the totals are right.
- The options reach the run, `check` tries the seeds that it names, and random runs cancel nothing.
- A seed keeps giving the same run, and its recording replays with the same events.
- The simulated network, its clock, the scripts and the printed lines work as this page describes.
- A run's time grows in step with its jobs, which test/speed.sh measures.

## What's checked at run time

An audit (src/audit.stet) checks every run as it goes. It sees only the events, and shares no logic
with the coordinator.

- It checks the publications, the answers and the attempts.
- It checks that no attempt times out before its timeout or max-time, and works out the renewals for
  itself.
- It checks that a worker which holds an attempt gets one copy for each request, and that no other
  copy is sent.
- It checks that each heartbeat for an obsolete attempt gets one stop, that no other stop is sent,
  and that no worker drops a conversion that could still publish.
- It checks that a cancellation names the latest attempt of a job that's under way, that none is
  refused for such a job, and that a cancelled job is never published, assigned, timed out or ended
  again.

The audit doesn't check the order of jobs, that a worker obeys a stop, that a cancellation was asked
for, or that a timeout or a max-time comes on time. A random run also fails if its jobs stop ending.
