# Reviews

## 2027-01-09, at 35c7c06

**No bug found.**

### What was tried
All of this was against the built server, apart from a clock that's set back, for which only the
project's own tests were run.
- 13,000 random steps on 190 small events, over eight minutes of the real clock, with four kills and
  650 cancellations. Windows, queue, spoiling, `hinges_on`, conflicts, `missed` and records all matched
  a model written for this review, and every chain added up.
- A stranger, a member of staff and a dismissed one. Repeated keys, across a kill and with another
  event, caller or body. 150 claims racing for 100 jobs, and claims racing cancellations.
- Odd times, names, paths and JSON, paging through 201 events, and deleting an account that manages 200.
- The largest plan with its gaps in several orders, with 4,900 records, and with chains of 500 years.
  The slowest request that was timed took 0.23 s.
- A second server on the same data, and a flipped bit in the log: the server refuses to start. With the
  log cut short, it says so and starts from what's left, which is the store's way.

### For the owner to decide
Each of these was seen, and follows README.md or NOTES.md, but could hurt someone. The likeliest to
matter come first. A full event, open sign-up and a lifted deadline behave as you decided, and aren't
listed.
1. **Drinks that have been served can be ordered again, and make the day impossible.** `chill` and
   `pour` are `can_redo`. The gaps are `chill.finish` to `pour.start`, `doors` to `pour.start` (`max` 10),
   `pour.finish` to `welcome`, and `chill.finish` to `toast` (`max` 60). Confirm `doors`, do both jobs,
   confirm `welcome`, and delay `toast` by 90 minutes. `chill` spoils, as it should. But so does `pour`,
   though the welcome is over, and there's a conflict of 20 minutes because it can't be redone within
   10 of `doors`. Should a job spoil once all that it was for has happened?
2. **An old delay overrides a new run sheet.** Delay `dinner` until 19:15, then put a plan that has it
   `planned` for 21:00. It's still expected at 19:15, and starters that keep for 20 minutes are offered
   at 19:00. The schedule shows `delayed_until` and a `late_by` of -105, but the plan's reply and the
   queue give no sign. Should changing a planned time withdraw the delay?
3. **Cancelling a job frees what came after it from what came before it.** With `speeches`, then
   `move`, then `band`, cancelling `move` offers `band` before the speeches. The ticket asks for this,
   but the reply doesn't say which gaps went, and the service keeps no copy of them.
4. **Cancelling doesn't undo a redo that the job caused.** `pour` (`can_redo`) is done. Add `polish` by
   mistake, with a gap from its finish to `pour.start`. If someone claims `polish` before it's
   cancelled, `pour` has to be redone. Had `polish` "never been entered", `pour` would be done.
5. **Someone whose job is cancelled isn't told.** Their `finish` gets a plain 404, and repeating their
   claim with its key still says `in_progress`. If the job is put back, a second person can claim it
   while the first is still at work. Its attempts also stay in the records, which is the open question
   in NOTES.md.
6. **A confirmation with the wrong date is taken without complaint, and is final.** Confirm `toast` a
   year before its own `earliest`. That gets 200, nothing is `missed`, and a job that should wait 20
   minutes after the toast is offered at once. Should a time so far out be refused?
7. **Deleting a manager's account deletes their events,** with all their records, even in the middle
   of service. An event can't be handed to someone else first.

## 2027-01-09, at 12a4544

**One bug found.** This review looked where the one above didn't.

### Bug: someone who signs up with an email address can't be added to any staff
- **Input.** Send `POST /join` with `{"name": "sam@example.com", "password": "a long password"}`. As an
  event's manager, send `POST /events/:id/staff` with `{"name": "sam@example.com"}`.
- **The right answer** is 201, with Sam on the crew. README.md says that the route "adds the member with
  that `name`", and that a manager can add any member. It puts no limit on members' names.
- **What it did.** It answered 400, `name: isn't anyone's name`. Yet Sam's sign-up got 200, he can log in
  and create events, and signing up with that name again gets 409 `taken`. So he gets 404 for the
  event's queue and for a claim, and can't work at anyone's event but his own. Adding him by his id
  doesn't help, and nor does a restart. `sam@bar`, `sam@` and `Tia @ bar` fail in the same way, while
  `sam`, `@sam` and `sam.example.com` work.

### What else was tried
All of this was against the built server, with its clock set from outside where that mattered.
- 7,400 small random days, in 290,000 requests, checked for harm instead of against a model. No claim
  spoiled a job, revived a spoiled one or caused a conflict. No recorded time moved, and every chain
  added up. 2,700 days with no conflict were then played out with everything at its `earliest`, and
  none got stuck, spoiled a job or missed a gap.
- On 3,000 of those days the clock also jumped back. After a jump of up to a minute, a write keeps to
  the later time while a read shows the earlier one, so a claim can be recorded a minute ahead.
- Data and sessions saved by the builds at 8e7b30b, 8ec06fe and b812673, which cover both older layouts.
  This build read it all, and repeated their keyed replies. Once a claimed job has been cancelled, they
  refuse to start, and leave the data alone.
- Accounts: names that differ in case or accents, a deleted member's name being taken again, logging
  out, an expired session, and deleting an account while holding a job.
- 20,000 keyed writes by four callers to large events, through a linked data folder, with 14 kills or
  stops. None was lost or done twice. A log that couldn't grow gave 507, and lost nothing.
- Largest plans that spoil all 200 jobs in turn, where the slowest request took 0.24 s. With 60 reads
  of one at once, the slowest took 1.6 s.
- README.md's two examples, and its way to mend a mistyped confirmation.

### For the owner to decide
Each of these was seen, and isn't counted as a bug, but could hurt someone. The likeliest to matter
come first.
1. **A manager who finishes their own spoiled attempt finishes someone else's redo.** The manager claims
   `pour`, and it spoils in their hands. Tia claims the redo, and the manager then sends `finish`. That
   gets 200, and Tia's attempt is `done` in the minute that it began. Her own `finish` gets 409. A member
   of staff would have got 403. Should a finish say which attempt it means?
2. **A finish that's sent by mistake can't be taken back.** Claim a 60-minute `bake`, and finish it at
   once. `serve`, which follows it, is offered an hour early, and the manager's `release` gets 409.
   README.md says how to mend a mistyped confirmation, but not this.
3. **A delay with the wrong date brings the day forward.** At 17:00, with README.md's run sheet, delay
   `dinner` until 19:20 on the day before. That gets 200, dinner is expected at 17:12, and the starters
   are offered two hours early. Should an `until` that's in the past be refused?
4. **Correcting a job's name offers it again.** Sam claims `por`, and the manager puts a plan that
   spells it `pour`. That gets 204, Tia can claim `pour`, and Sam's `finish` gets 404. Should a plan
   that drops a job in progress be refused, or say so?
5. **When memory is short, a repeated write doesn't get its first reply,** though README.md says that it
   does. With `STET_MEMORY=256M` and 2,500 keyed replies of 179 KB, repeats from about the 575th on got
   409 `already_done`. None was done twice. That's the server library's way.
6. **`DELETE /me` needs `{"password": …}` from ten minutes after logging in.** Neither README.md nor
   NOTES.md says so, and without it the answer is 403, "the password is wrong".
