// What has really happened at an event. It goes by names, so it outlasts any change to the plan.
import error
import server/store

// Why an attempt no longer counts. Its times stay on record.
pub type Discard = released | spoiled | cancelled

// One go at a job, by the member whose id is `by`.
pub data Attempt {
  job: Text,
  by: Text,
  started: Int,
  finished: Int? = none,
  discarded: Discard? = none,
  job_was_cancelled: Bool = false,
}

// What an attempt means for the job that has its name now. A spoiled one makes that job a redo, and
// can settle its gaps.
pub type Bearing = counts | spoiled | nothing

// Cancelling a job leaves two marks. The attempt that still counted is `discarded` as `cancelled`,
// which is what the records show. Those that were already released or spoiled keep that reason for
// good, so every attempt also gets `job_was_cancelled`, which lets a later job start afresh.
pub fn Attempt.bearing(self) -> Bearing {
  if @job_was_cancelled { return :nothing }
  match @discarded {
    none => :counts
    some(:spoiled) => :spoiled
    some(:released | :cancelled) => :nothing
  }
}

pub type Records {
  pub readonly confirmed: Map<Text, Int> = Map(),  // the minute of each moment that has happened
  pub readonly attempts: List<Attempt> = [],       // oldest first
}
  claim every method { @keeps_times_of(old self) }
  claim every method { @keeps_discards_of(old self) }
  claim every method {
    if (old self).shares_no_job() { @shares_no_job() }
  }

pub Records is store.Row
pub Records is Equal

pub fn Records.new() -> Records { Records {} }

// Whether each time that was recorded `earlier` is still here, and hasn't moved.
pub fn Records.keeps_times_of(self, earlier: Records) -> Bool {
  keeps_moments = every moment, minute in earlier.confirmed { @confirmed.get(moment) == minute }
  keeps_moments
    and earlier.attempts.size <= @attempts.size
    and every i, was in earlier.attempts { @attempts[i].keeps_times_of(was) }
}

fn Attempt.keeps_times_of(self, was: Attempt) -> Bool {
  @job == was.job
    and @by == was.by
    and @started == was.started
    and (was.finished is none or @finished == was.finished)
}

// Whether each attempt that had been discarded `earlier` still is, and for the same reason, and no
// cancellation has been undone.
pub fn Records.keeps_discards_of(self, earlier: Records) -> Bool {
  earlier.attempts.size <= @attempts.size and every i, was in earlier.attempts {
    (was.discarded is none or @attempts[i].discarded == was.discarded)
      and (not was.job_was_cancelled or @attempts[i].job_was_cancelled)
  }
}

// Whether no job has two attempts that count.
pub spec fn Records.shares_no_job(self) -> Bool {
  opaque
  every later, attempt in @attempts {
    every sooner in 0..later {
      if attempt.discarded is none and @attempts[sooner].discarded is none {
        @attempts[sooner].job != attempt.job
      }
    }
  }
}

// This runs at every change, so it doesn't compare each pair.
pub fn Records.has_shared_job(self) -> Bool {
  claim result == not @shares_no_job()

  var held = Set<Text>()
  for done, attempt in @attempts {
    invariant every job: Text {
      held.has(job)
        == any i in 0..done { @attempts[i].job == job and @attempts[i].discarded is none }
    }

    if attempt.discarded is not none { continue }
    if held.has(attempt.job) { return true }
    held.add(attempt.job)
  }

  false
}

pub fn Records.size(self) -> Int { @confirmed.size + @attempts.size }

pub fn Records.claims_by(self, member_id: Str) -> Int {
  @attempts.count(attempt => attempt.by == member_id)
}

pub fn Records.confirm(edit self, moment: Str, minute: Int, now: Int) {
  claim succeeds == (minute <= now and not (old @confirmed).has(moment))
  claim if succeeds { @confirmed.get(moment) == minute }

  if @confirmed.has(moment) { fail already_confirmed() }
  if minute > now {
    fail error.with_field(error.bad_request("can't be in the future"), "at")
  }

  @confirmed[moment] = minute
}

pub fn already_confirmed() -> error.Error {
  error.conflict("this moment has already happened", code: "already_confirmed")
}

// Returns the attempt at this job that counts, if there is one.
pub fn Records.current(self, job: Str) -> Attempt? {
  claim (result is not none)
    == any attempt in @attempts { attempt.job == job and attempt.discarded is none }
  claim if result is some(attempt) {
    @attempts.has(attempt) and attempt.job == job and attempt.discarded is none
  }

  @attempts[try @find_current(job)]
}

// Whether someone has started the job and not finished it. The schedule may yet find it spoiled.
pub fn Records.is_in_hand(self, job: Str) -> Bool {
  @current(job) is some(attempt) and attempt.finished is none
}

fn Records.find_current(self, job: Str) -> Size? {
  @attempts.find_where(attempt => attempt.job == job and attempt.discarded is none)
}

pub fn Records.start(edit self, job: Str, by: Str, now: Int) {
  require @current(job) is none
  claim identical(@confirmed, old @confirmed)
  claim @attempts == old @attempts + [Attempt { job, by, started: now }]

  @attempts.push(Attempt { job, by, started: now })
}

pub fn Records.finish(edit self, job: Str, now: Int) {
  claim identical(@confirmed, old @confirmed)
  claim if succeeds { @ends_just(old self, job, now, none) }

  index = @find_in_progress(job)
  if now < @attempts[index].started {
    fail error.conflict(
      "the server's clock is earlier than this job's start",
      code: "clock_set_back",
    )
  }

  @attempts[index].finished = now
}

// Puts a job that's in progress back, for someone else to start afresh.
pub fn Records.release(edit self, job: Str) {
  claim identical(@confirmed, old @confirmed)
  claim if succeeds { @ends_just(old self, job, none, :released) }

  index = @find_in_progress(job)
  @attempts[index].discarded = :released
}

// Whether an attempt at the job that was in progress `earlier` has ended in this way, and the rest
// are as they were.
spec fn Records.ends_just(
  self,
  earlier: Records,
  job: Str,
  finished: Int?,
  discarded: Discard?,
) -> Bool {
  @attempts.size == earlier.attempts.size and any ended, was in earlier.attempts {
    was == Attempt { ..was, job, finished: none, discarded: none }
      and @attempts[ended] == Attempt { ..was, finished, discarded }
      and every i, other in earlier.attempts { i == ended or @attempts[i] == other }
  }
}

pub fn Records.discard_spoiled(edit self, job: Str) {
  index = @find_current(job) else panic("only an attempt can spoil")
  @attempts[index].discarded = :spoiled
}

// Leaves the job's attempts on record, but lets a later job of that name start afresh.
pub fn Records.cancel(edit self, job: Str) {
  claim identical(@confirmed, old @confirmed)
  claim @cancels_just(old self, job)

  for edit attempt in @attempts {
    if attempt.job != job { continue }
    attempt.job_was_cancelled = true
    if attempt.discarded is none { attempt.discarded = :cancelled }
  }
}

// Whether none of the job's attempts counts any more, and the rest are as they were `earlier`.
pub spec fn Records.cancels_just(self, earlier: Records, job: Str) -> Bool {
  @attempts.size == earlier.attempts.size and every i, was in earlier.attempts {
    @attempts[i]
      == if was.job == job {
        Attempt { ..was, discarded: was.discarded else :cancelled, job_was_cancelled: true }
      } else {
        was
      }
  }
}

pub fn Records.has_spoiled(self, job: Str) -> Bool {
  @attempts.any(it => it.job == job and it.bearing() is :spoiled)
}

fn Records.find_in_progress(self, job: Str) -> Size {
  if @find_current(job) is some(index) and @attempts[index].finished is none { return index }
  fail error.conflict("this job isn't in progress", code: "not_in_progress")
}
