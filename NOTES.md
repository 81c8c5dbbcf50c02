# Notes

## Open questions
None.

## Rules that must always hold
1. A job is never published twice.
2. Only a job's current attempt publishes. A superseded worker is refused, even if it reports first.
3. A repeated report gets the same answer, so the winner gets its original receipt back.
4. An attempt number is saved once for its job, and only ever goes to the worker that it was saved
   for, whatever crashes.
5. A restarted coordinator knows all that was saved and nothing that wasn't, whichever side of a
   write it crashed on. So a publication is never forgotten.
6. An assignment is only sent while it's its job's current attempt. A job that has been published,
   given up or cancelled is never assigned or published after that, whatever is delayed, repeated or
   crashes.
7. A job gets all its attempts before it's given up, but no more than the limit.
8. A worker gets its whole time, unless its job is cancelled. An attempt that it holds is only timed
   out once a whole timeout has passed since its assignment or last renewal, or a whole max-time
   since its assignment.
9. No number of heartbeats keeps an attempt past the first coordinator tick after its max-time runs
   out.
10. A worker that holds an attempt and asks a running coordinator for work is always sent it, and no
    amount of asking puts off its timeout.
11. A worker is never told to stop an attempt that could still publish, whatever is delayed,
    repeated or crashes.
12. Cancelling one job never takes another from its worker, or out of line.
13. Once the faults stop, every job that isn't cancelled ends up published or given up.
14. With heartbeats, no faults, a max-time that's long enough and README.md's shortest timeout, no
    attempt times out.
15. The totals count each attempt at most once as timed out and once as having overrun, so no more
    overran than timed out, and no more timed out than were assigned.
16. A seed or a recording keeps giving the same events, since people keep them.

## Other rules
These are the rules that neither SPEC.md nor README.md gives.

### Assignments and retries
- Jobs 1 to N are all waiting when a run begins. A request for work goes unanswered if its worker
  holds nothing and there's no work.
- Attempts that time out at the same tick join the line by their workers' numbers. A retry may go to
  the worker that timed out.
- A worker holds one attempt at a time. Until a tick times that out, each of its requests for work
  gets a copy and each heartbeat renews it, even if the message is late or repeated, or the timeout
  or max-time has passed.
- A restart forgets which attempts had timed out, so a job needn't keep its place in line. Each
  worker holds the latest of its current attempts, with a whole new timeout and max-time, even one
  that it had left for a job that has since been published or cancelled. New jobs can go ahead of
  that attempt, and a coordinator that restarts more often than the timeout may retry nothing until
  its crashes stop. A worker's earlier current attempts must have timed out, so they're retried at
  once, ahead of new jobs, in the order that they were assigned.
- A worker ignores an assignment if it's converting, or has taken that one since it last started,
  even if it was then stopped. An attempt that's ignored still counts toward its job's limit.

### Reports, heartbeats and cancellations
- Receipts are numbered from 1 across all jobs, in the order of publication.
- No simulated worker speaks of an attempt that it was never given. Such a report is refused, and
  it's the only kind whose answer may later change. Such a heartbeat renews nothing, and only gets a
  stop if its job has ended or has had a higher attempt.
- A cancellation that's lost in a crash before its write isn't tried again, so the job goes on.
- An assignment that's in the network when its job is cancelled may still be converted.

### The simulation
- Two in three of the coordinator's random crashes wait for its next write, and a later crash
  replaces one that's waiting. So an idle coordinator crashes a third as often as `--crashes` says.
  A crash that's still waiting at the last tick before the faults stop happens then.
- The options set no upper limit on counts or times, though runs of over 100,000 jobs with crashes
  throughout aren't needed. Memory grows with the jobs and the workers, and running time with the
  simulated time, since idle nodes still tick.
- The simulated clock stops at about 36,500 years. A timeout that would end later never runs out.
