# Reviews

## 2027-01-09, at 35c7c06

**No bug found.**

### What was tried
All of this was against the built server, apart from a clock that's set back, for which only the
project's own tests were run.
- 13,000 random steps on 190 small events, over eight minutes of the real clock, with four kills and
  650 cancellations. Windows, queue, spoiling, `hinges_on`, conflicts, `missed` and records all matched
  a model written for this review, and every chain added up.
- A stranger, a member of staff and a dismissed one. Repeated keys, across a kill and with another
  event, caller or body. 150 claims racing for 100 jobs, and claims racing cancellations.
- Odd times, names, paths and JSON, paging through 201 events, and deleting an account that manages 200.
- The largest plan with its gaps in several orders, with 4,900 records, and with chains of 500 years.
  The slowest request that was timed took 0.23 s.
- A second server on the same data, and a flipped bit in the log: the server refuses to start. With the
  log cut short, it says so and starts from what's left, which is the store's way.

### For the owner to decide
Each of these was seen, and follows README.md or NOTES.md, but could hurt someone. The likeliest to
matter come first. A full event, open sign-up and a lifted deadline behave as you decided, and aren't
listed.
1. **Drinks that have been served can be ordered again, and make the day impossible.** `chill` and
   `pour` are `can_redo`. The gaps are `chill.finish` to `pour.start`, `doors` to `pour.start` (`max` 10),
   `pour.finish` to `welcome`, and `chill.finish` to `toast` (`max` 60). Confirm `doors`, do both jobs,
   confirm `welcome`, and delay `toast` by 90 minutes. `chill` spoils, as it should. But so does `pour`,
   though the welcome is over, and there's a conflict of 20 minutes because it can't be redone within
   10 of `doors`. Should a job spoil once all that it was for has happened?
2. **An old delay overrides a new run sheet.** Delay `dinner` until 19:15, then put a plan that has it
   `planned` for 21:00. It's still expected at 19:15, and starters that keep for 20 minutes are offered
   at 19:00. The schedule shows `delayed_until` and a `late_by` of -105, but the plan's reply and the
   queue give no sign. Should changing a planned time withdraw the delay?
3. **Cancelling a job frees what came after it from what came before it.** With `speeches`, then
   `move`, then `band`, cancelling `move` offers `band` before the speeches. The ticket asks for this,
   but the reply doesn't say which gaps went, and the service keeps no copy of them.
4. **Cancelling doesn't undo a redo that the job caused.** `pour` (`can_redo`) is done. Add `polish` by
   mistake, with a gap from its finish to `pour.start`. If someone claims `polish` before it's
   cancelled, `pour` has to be redone. Had `polish` "never been entered", `pour` would be done.
5. **Someone whose job is cancelled isn't told.** Their `finish` gets a plain 404, and repeating their
   claim with its key still says `in_progress`. If the job is put back, a second person can claim it
   while the first is still at work. Its attempts also stay in the records, which is the open question
   in NOTES.md.
6. **A confirmation with the wrong date is taken without complaint, and is final.** Confirm `toast` a
   year before its own `earliest`. That gets 200, nothing is `missed`, and a job that should wait 20
   minutes after the toast is offered at once. Should a time so far out be refused?
7. **Deleting a manager's account deletes their events,** with all their records, even in the middle
   of service. An event can't be handed to someone else first.
