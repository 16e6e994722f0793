# Notes

## Open questions about the spec
SPEC.md is a brief, so these were decided here. The owner may want another answer.

- **Does the queue stop when the timing is impossible?** No. The conflict is named, and the staff
  carry on, with the overdue jobs first. One late job shouldn't halt a wedding.
- **Which jobs can spoil?** Only those that the manager marks `can_redo`. A late main course
  shouldn't order the starter served again, so any other job gets a conflict instead.
- **What does confirming a moment mean?** That it has happened. It can be dated back, but not ahead,
  and a mistyped time can't be corrected, since recorded times never move. A wrong date can make the
  day look impossible until the moment is renamed in the plan. The manager could be allowed to
  withdraw a confirmation, and leave it on record.
- **What if two recorded times break a gap?** Nothing can mend that, so it's listed as `missed`, and
  doesn't make the rest of the day impossible.
- **Does an expected time count as a deadline?** No. A moment can slip as far as the `latest` times
  and the maximum gaps allow, and latest starts come from those. To have the staff hurry for a
  moment, give it a `latest`.
- **Does a redo have to meet the gaps that its first attempt already met?** Yes. If champagne is due
  before the guests sit down, and spoils after they have, the day is reported as impossible. A
  released job is treated the same way. Such a gap could count as settled instead.
- **Is one conflict enough?** Only the worst is shown, so one that can't be mended hides any smaller
  one that still could be. They could all be listed.
- **May strangers share the server?** Anyone who can reach it can sign up, and add any member to their
  staff without asking. With a plan of the largest size, one small request can hold up everyone's
  writes for about 0.6 s. One with an idempotency key can keep a 240 KB reply in memory for a day. A
  public server would need invitations, or a limit on each member's rate.
- **Are 1,000 claims enough for one member of staff?** The number was chosen here. Five people who
  all reach it still fill the event's 5,000 records, and a full event can only be replaced.

## Rules that must always hold
1. No job is offered before its earliest start, or before what it follows has happened.
2. Of the jobs on offer, the one with the nearest latest start comes first.
3. Recorded times never move.
4. An impossible schedule is reported, with a chain of gaps that really does conflict, to the minute.
5. A spoiled preparation is ordered redone, and one that's still good isn't.
6. Two people never hold the same job.
7. Only an event's manager and staff can see it, and only its manager can change its timing.
8. No one member of staff can use up an event's room for records.

## Other rules
- When a manager deletes their account, their events are deleted too.
- A job is planned to take exactly its `minutes`. Once it's started it may run long, and it can be
  finished at any time. Finishing it early can spoil it, if a maximum gap counts from its finish.
- An order to redo a job lapses if its cause goes, as when a delay is withdrawn or the toast happens
  anyway. It's final once someone claims that job again, or one that it directly follows.
- A job can spoil while it's in progress. Whoever has it can still finish or release it, until the
  order to redo it is final.
- A job stays with someone who leaves the staff, until the manager finishes or releases it.
- Delays and records go by name. A new plan keeps the delays of the moments that it still has. It
  keeps every record, so a job that's dropped and later put back is still done.
- If the server's clock is set back, a job can't be finished until the clock reaches its start again.
  Times that were already recorded still count, and can spoil other jobs.
