# Notes

There are no open questions about the spec.

## Rules that must always hold
Earliest and latest starts here count the planned times.

1. No job is offered before its earliest start, or before what it follows has happened.
2. Of the jobs on offer, the one with the nearest latest start comes first.
3. Recorded times never move, and none is removed. So a cancelled job's attempts stay in the records,
   and count toward the limits on records and claims.
4. An impossible schedule is reported. Every limit that can't be met is counted, none is left off the
   list for a smaller one, and every conflict listed is a chain of gaps that really does conflict, to
   the minute.
5. A spoiled preparation is ordered redone, and one that's still good isn't.
6. No job is blamed or ordered again for a settled gap, and every other requirement still binds a redo.
7. Two people never hold the same job.
8. Only an event's manager and staff can see it, and only its manager can change its timing.
9. No one member of staff can use up an event's room for records.
10. A planned time never spoils a job, makes a day impossible, or changes a conflict.
11. Starting a job at its latest start puts off no planned moment, except by lifting the deadline that
    the moment was held to (see below). A minute later would put one off, or pass its deadline.
12. Cancelling takes just that job and its gaps out of the plan, and keeps the delays and the plan's
    order. The job is never offered, holds nothing back and is in no conflict, until a plan has it again.
13. A new plan never drops a job that's in progress, or gives an unconfirmed moment a new planned time
    that's later than its delay.
14. A delay is never set for before the current minute.
15. A refused plan or delay changes nothing.

## Other rules

### Spoiling, settling and serving
- Jobs that follow each other in a circle don't serve each other, so they can still be ordered again
  after all that they were for. The owner has decided this.
- A job that has spoiled isn't served, and nor is one that it directly follows.
- Settling goes by the plan as it stands, so a spoiled attempt can settle a gap that was added later.
  If the redo is released or spoils in its turn, it counts as not having started.
- A redo that's in progress can spoil a served job, if it started before the gap between them ended. If
  the redo has spoiled for a reason of its own, the served job stays done. If it only spoils as a result
  of that job's spoiling, both stay spoiled.
- An order to redo a job lapses if its cause goes, as when a delay is withdrawn or the toast happens
  anyway. It's final once someone claims that job again, or one that it directly follows.
- A job can spoil while it's in progress. Whoever has it can still finish or release it, until the
  order to redo it is final. But its status is no longer `in_progress`, so a new plan can drop it.

### Moments
- A delay takes the place of a hold even once its time has passed, or the moment's planned time has been
  moved to before it. It's still shown once the moment is confirmed. Withdrawing one always succeeds,
  even if none was set.
- A moment that's held to a deadline, to keep a job fresh, goes back to its planned time if the job
  spoils anyway.
- Starting a job can lift the deadline that a moment was held to. Say the job's own `latest` and a `max`
  from its finish give the moment a deadline before its planned time. Once the job starts it may run
  long, so that deadline goes, and the moment goes back to its planned time, with whatever follows it.
- A confirmation can be dated back, but not ahead.
- Each limit has a conflict of its own, even if one cause breaks several, or the plan repeats a gap.

### Jobs and records
- A job is planned to take exactly its `minutes`. Once it's started it may run long, and it can be
  finished at any time. Finishing it early can spoil it, if a maximum gap counts from its finish.
- A job stays with someone who leaves the staff, until the manager finishes or releases it.
- A job can be cancelled whatever its status. Whoever has it loses it, and can't finish or release it.
- Delays and records go by name. A new plan keeps the delays of the moments that it still has. It keeps
  every record, so a job that's dropped and later put back is as it was, unless it was cancelled.
- Five members of staff who use all their claims fill an event's records. It can then only be replaced.
- When a manager deletes their account, their events are deleted too.

### If the server's clock is set back
- A job can't be finished until the clock reaches its start again. Times that were already recorded
  still count, and can spoil other jobs.
- Earliest times count every gap, so with the clock before a spoiled attempt, a settled gap's `max` can
  hold the redo back. If that takes it past a limit, rule 4 wins over rule 6: the conflict is reported,
  with that `max` in its chain. The settled gap is never the limit.
