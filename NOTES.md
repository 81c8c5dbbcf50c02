# Notes

## Open questions
None.

## Rules that must always hold
1. A job is never published twice.
2. Only a job's current attempt publishes. A superseded worker is refused, even if it reports first.
3. A repeated report gets the same answer, so the winner gets its original receipt back.
4. An attempt number is saved once for its job, and only ever goes to the worker that it was saved
   for, whatever crashes.
5. A publication is never forgotten, even after a coordinator crash.
6. A worker gets its whole timeout, unless its job is cancelled. A job gets all its attempts before
   it's given up, but no more than the limit.
7. Once the faults stop, every job that isn't cancelled ends up published or given up.
8. An assignment is only sent while it's its job's current attempt, and never after the job is
   published, given up or cancelled.
9. A worker that holds an attempt and asks a running coordinator for work is always sent it, and no
   amount of asking puts off its timeout.
10. A worker is never told to stop an attempt that could still publish, whatever is delayed,
    repeated or crashes.
11. A held attempt is only timed out once a whole timeout has passed since its assignment or last
    renewal, or a whole max-time since its assignment.
12. No number of heartbeats keeps an attempt past the first coordinator tick after its max-time runs
    out.
13. Once its cancellation is saved, a job is never published or assigned again, whatever is delayed,
    repeated or crashes.
14. Cancelling one job never takes another from its worker, or out of line.
15. With heartbeats, no faults, a max-time that's long enough and README.md's shortest timeout, no
    attempt times out.
16. The totals count each attempt at most once as timed out and once as having overrun, so no more
    overran than timed out, and no more timed out than were assigned.
17. A restarted coordinator knows all that was saved and nothing that wasn't, whichever side of a
    write it crashed on.

## Other rules
The owner has settled these:
- A worker that has timed out may still publish, until its job is reassigned, given up or cancelled.
- The winning attempt's different output is refused. So if a worker restarts and converts its file
  again, the first output to be saved stands.
- Jobs 1 to N are all waiting when a run begins.
- A coordinator restart begins each held attempt's timeout and max-time again, and a job that had
  timed out needn't keep its place in line. So a coordinator that restarts more often than the
  timeout may retry nothing until its crashes stop.
- An attempt that times out still counts, even if no copy of it reached its worker, or its worker
  was busy and ignored it.
- A seed or a recording keeps giving the same events, since people keep them.
- Runs of over 100,000 jobs with crashes throughout aren't needed.
- Every heartbeat from an attempt's holder renews it, even a late or repeated one, and even if the
  timeout or max-time has passed but no tick has seen that yet.
- A heartbeat for an attempt that has timed out but is still current does nothing. Its job keeps its
  place in line.
- Each heartbeat for an attempt that's superseded, or whose job has ended, gets one stop.
- A worker ignores a stop for anything but the very attempt that it's converting, so a report that
  it has made is still repeated until it's answered.
- A heartbeat saves nothing, so a crash that's waiting for a write keeps waiting.
- A report from a cancelled job's earlier attempt is refused as `superseded`.
- After a cancellation or a publication, and then a coordinator restart, the freed worker may hold
  an earlier job again, which was in line.

And the rest:
- Jobs that timed out are retried in the order that they timed out, ahead of new jobs. Those that
  time out at the same tick go by their workers' numbers. The same worker may get the retry.
- A restart forgets which attempts had timed out, since that isn't saved. Of a worker's attempts
  that are still current, the latest gets a whole new timeout, even if it had timed out already.
  Meanwhile new jobs can go ahead of it, and its worker gets no other job. The worker's earlier ones
  must have timed out, so they're retried at once, ahead of new jobs, in the order that they were
  assigned.
- A worker holds one attempt at a time, from its assignment until it's published, its job is
  cancelled or a coordinator tick times it out. After a coordinator restart, it holds the latest of
  its attempts that are still current.
- Each request for work from a worker that holds an attempt gets that assignment again, even a late
  or repeated request, and even if the timeout has passed but no tick has seen that yet. A request
  from a worker that holds nothing goes unanswered while there's no work.
- A copy of an assignment saves nothing, so a crash that's waiting for a write keeps waiting. The
  totals count it as a message sent, and not as an attempt assigned.
- A worker ignores an assignment if it's converting, or has taken that one since it last started.
- An attempt that was stopped still counts as taken, so a late copy of it isn't converted.
- An attempt only counts as having overrun if its timeout hadn't run out too.
- A heartbeat for an attempt that its worker was never given renews nothing. It only gets a stop if
  its job has ended or has had a higher attempt. No simulated worker sends one.
- A cancellation that's lost in a crash before its write isn't tried again, so the job goes on.
- An assignment that's in the network when its job is cancelled may still be converted. The worker
  only learns of the cancellation from a stop or a refusal.
- Receipts are numbered from 1 across all jobs, in the order of publication.
- A report for an attempt that its worker was never given is refused. No simulated worker sends one,
  and it's the only kind of report whose answer may later change.
- Two in three of the coordinator's random crashes wait for its next write, and a later crash
  replaces one that's waiting. So an idle coordinator crashes a third as often as `--crashes` says.
  A crash that's still waiting at the last tick before the faults stop happens then.
- A run's `lost` total includes messages that reached a node while it was down.
- The options set no upper limit on counts or times. Memory grows with the jobs and the workers, and
  running time with the simulated time, since idle nodes still tick.
- The simulated clock stops at about 36,500 years. A timeout that would end later never runs out.
