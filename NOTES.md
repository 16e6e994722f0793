# Notes

## Open questions about the spec
SPEC.md is a brief, so this was decided here. The owner may want another answer.

- **Are jobs that follow each other in a circle served?** No. Say `pour.start` comes before `tray.start`,
  and that before `pour.finish`. If both are `can_redo`, each is only served if the other is, and the
  rule could be read either way. Neither counts as served, so they can still be ordered again after all
  that they were for. The owner could instead count both, once every gap that leaves the circle is over.

## Rules that must always hold
1. No job is offered before its earliest start, with planned times counted, or before what it follows
   has happened.
2. Of the jobs on offer, the one with the nearest latest start comes first, with planned times counted.
3. Recorded times never move, and cancelling a job removes none.
4. An impossible schedule is reported, and every conflict listed is a chain of gaps that really does
   conflict, to the minute.
5. A spoiled preparation is ordered redone, and one that's still good isn't.
6. Two people never hold the same job.
7. Only an event's manager and staff can see it, and only its manager can change its timing.
8. No one member of staff can use up an event's room for records.
9. Every limit that can't be met is counted, and none is left off the list for a smaller one.
10. A redo is never blamed for a settled gap, and every other requirement still binds it. No job is
    ordered again because of a settled gap, including one that ends at a served job.
11. A planned time never spoils a job, makes a day impossible, or changes a conflict.
12. Starting a job at its latest start puts off no planned moment, except by lifting the deadline that
    the moment was held to (see below). A minute later would put one off, or pass its deadline.
13. A cancelled job is never offered, holds nothing back and is in no conflict, until a plan has it again.
14. Cancelling a job leaves the delays and the rest of the plan as they were, in the same order.
15. A cancelled job's attempts stay in the records, and count toward the limits on records and claims.
16. A new plan never drops a job that's in progress, or gives an unconfirmed moment a new planned time
    that's later than its delay.
17. A delay is never set for before the current minute.
18. A refused plan or delay changes nothing.

## Other rules
- The queue carries on when the day is impossible, with the overdue jobs first.
- Only a job that's marked `can_redo` can spoil. Any other gets a conflict instead.
- Two recorded times that break a gap give `missed`, unless it's settled. They don't make the rest of
  the day impossible.
- Settling goes by the plan as it stands, so a spoiled attempt can settle a gap that was added later.
  If the redo is released or spoils in its turn, it counts as not having started.
- A job that has spoiled isn't served, and nor is one that it directly follows.
- A redo that's in progress can spoil a served job, if it started before the gap between them ended. If
  the redo has spoiled for a reason of its own, the served job stays done. If it only spoils as a result
  of that job's spoiling, both stay spoiled.
- Earliest times count every gap, so with the clock set back to before a spoiled attempt, a settled
  gap's `max` can hold the redo back. If that takes it past a limit, rule 4 wins over rule 10: the
  conflict is reported, with that `max` in its chain. The settled gap is never the limit.
- Only the plan's `latest` times and gaps set deadlines. To have the staff hurry for a moment without
  one, give it a `planned` time.
- A delay takes the place of a moment's hold until it's withdrawn. It does so even once its time has
  passed, or the moment's planned time has been moved to before it.
- A moment that's held to a deadline, to keep a job fresh, goes back to its planned time if the job
  spoils anyway.
- Starting a job can lift the deadline that a moment was held to. Say the job's own `latest` and a `max`
  from its finish give the moment a deadline before its planned time. Once the job starts it may run
  long, so that deadline goes, and the moment goes back to its planned time, with whatever follows it.
  That happens whenever the job starts, even at its latest start.
- `hinges_on` follows gaps and the jobs' minutes, and doesn't foresee a redo. So a moment doesn't hinge
  on a job whose extra minute would only reach it by spoiling another job.
- Confirming a moment says that it has happened. It can be dated back, but not ahead, and it's final.
- Each member of staff has 1,000 claims at an event. Five who all use them fill its 5,000 records, and
  a full event can only be replaced.
- The server is for one firm's own people, so it has no invitations and no rate limit.
- Each limit has a conflict of its own, even if one cause breaks several, or the plan repeats a gap.
- When a manager deletes their account, their events are deleted too.
- A job is planned to take exactly its `minutes`. Once it's started it may run long, and it can be
  finished at any time. Finishing it early can spoil it, if a maximum gap counts from its finish.
- An order to redo a job lapses if its cause goes, as when a delay is withdrawn or the toast happens
  anyway. It's final once someone claims that job again, or one that it directly follows.
- A job can spoil while it's in progress. Whoever has it can still finish or release it, until the
  order to redo it is final. But its status is no longer `in_progress`, so a new plan can drop it.
- A job stays with someone who leaves the staff, until the manager finishes or releases it.
- Delays and records go by name. A new plan keeps the delays of the moments that it still has. It
  keeps every record, so a job that's dropped and later put back is still done, unless it was cancelled.
- A job can be cancelled whatever its status. Whoever has it loses it, and can't finish or release it.
- If the server's clock is set back, a job can't be finished until the clock reaches its start again.
  Times that were already recorded still count, and can spoil other jobs.
