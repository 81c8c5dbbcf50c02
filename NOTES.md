# Notes

## Open questions
- **May a worker that has timed out still publish, if its job hasn't been reassigned yet?** Here it
  may. An attempt stays current until a higher one is saved, or the job is given up.
- **What if the winning attempt reports again with a different output?** That isn't a repeat, so
  it's refused, and the first publication stands. It can happen when a worker restarts and then gets
  a late copy of its assignment.
- **How do jobs reach the coordinator?** The spec doesn't say. Here jobs 1 to N are all waiting when
  a run begins.
- **Should a timeout outlast a coordinator restart?** Here each restart begins it again, usually
  even if it had run out (see Other rules). So a coordinator that restarts more often than the
  timeout retries nothing: `run --timeout 5m --faults-for 24h` leaves two jobs waiting for the whole
  day. Avoiding that would take a time in each assignment, and a clock that survives a crash.
  Keeping a job's place in line would take a journal write for each timeout.
- **Should an attempt count if no worker ever started it?** Here it does, so a good file can be
  given up without being converted once, as job 6 is in `run --loss 50`. Sending an assignment
  again, when its worker asks for work, would save most of those attempts.
- **Do runs of over 100,000 jobs need coordinator crashes throughout?** Each restart reads the whole
  journal, so their time grows with the square of the jobs. With `--faults-for 1000h`, 30,000 jobs
  take 1s, 100,000 take 14s, and 300,000 take over two minutes. Avoiding that would take a saved
  table of jobs, which a restart doesn't have to read.

## Rules that must always hold
1. A job is never published twice.
2. Only a job's current attempt publishes. A superseded worker is refused, even if it reports first.
3. A repeated report gets the same answer, so the winner gets its original receipt back.
4. An attempt number is never used twice for a job, even after a coordinator crash.
5. A publication is never forgotten, even after a coordinator crash.
6. A worker gets its whole timeout, and a job gets all its attempts before it's given up, but no
   more than the limit.
7. Once the faults stop, every job ends up published or given up.

## Other rules
- Jobs that timed out are retried in the order that they timed out, ahead of new jobs. Those that
  time out at the same tick go by their workers' numbers. The same worker may get the retry.
- A restart forgets which attempts had timed out, since that isn't saved. Of a worker's attempts
  that are still current, the latest gets a whole new timeout, even if it had timed out already.
  Meanwhile new jobs can go ahead of it, and its worker gets no other job. The worker's earlier ones
  must have timed out, so they're retried at once, ahead of new jobs, in the order that they were
  assigned.
- A worker holds one job at a time. Its requests for work go unanswered until that job is published
  or times out, and while there's no work.
- An assignment is sent once. If it's lost, or reaches a worker that's still converting, it times
  out and uses up an attempt.
- Receipts are numbered from 1 across all jobs, in the order of publication.
- A report for an attempt that its worker was never given is refused. No simulated worker sends one,
  and it's the only kind of report whose answer may later change.
- Two in three of the coordinator's random crashes wait for its next write, and a later crash
  replaces one that's waiting. So an idle coordinator crashes a third as often as `--crashes` says.
  A crash that's still waiting at the last tick before the faults stop happens then.
- A run's `lost` total includes messages that reached a node while it was down.
- The options set no upper limit on counts or times. Memory grows with the jobs and the workers, and
  running time with the simulated time, since idle nodes still tick.
- The simulated clock stops at about 36,500 years. A timeout that would end later never runs out.
