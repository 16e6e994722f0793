// A slow model of a day, and the checks that compare what the staff are sent with it. It goes by
// names and by the words of README.md and NOTES.md. It keeps its own records, decides for itself
// what's refused, and calls none of the code that it checks.
//
// model_in_memory.tests and model_on_server.tests play it the days from random_days.tests.
import server/scenarios { Reply }
import ./plan { Draft, DraftGap, Occasion }
import ./replies { AttemptReply, JobReply, RecordsReply, ScheduleReply, Status, WindowReply }
import ./times { Time }
import ./wording { Requirement }

// All that the model has been told.
pub data Day {
  now: Int,
  draft: Draft = Draft {},
  delays: Map<Text, Time> = Map(),
  confirmed: Map<Text, Int> = Map(),
  attempts: List<AttemptReply> = [],
  cancelled: Map<Text, Size> = Map(),  // how many attempts there were when each job was cancelled
}

// Something that the manager or the staff might do, which may be refused.
pub type Step =
  | delay(moment: Text, until: Time)
  | withdraw_delay(moment: Text)
  | confirm(moment: Text, at: Time)
  | claim(member: Text, job: Text?)
  | finish(job: Text)
  | release(job: Text)
  | cancel(job: Text)
  | replace_plan(Draft)

// The point `later` is at least `minutes` after `sooner`. The point "" is always at minute 0.
data Rule { sooner: Text, later: Text, minutes: Int }

// The day as it would stand if some jobs were to be redone. The rules of `settled` gaps only count
// toward earliest times.
data Model {
  happened: Map<Text, Int>,
  open: List<Text>,
  rules: List<Rule>,
  settled: List<Rule> = [],
}

// A job starts afresh once it has been cancelled, so these are the attempts since then.
fn Day.since_entered(self, job: Str) -> List<AttemptReply> {
  @attempts[(@cancelled.get(job) else 0)..].filter(it => it.job == job)
}

// A job's attempts come one after another, so only its last can count.
fn Day.find_attempt(self, job: Str) -> Size? {
  last = try @attempts.find_last_where(it => it.job == job)
  if @attempts[last].discarded is none { last } else { none }
}

fn Day.attempt(self, job: Str, redone: [Text]) -> AttemptReply? {
  if redone.has(job) { none } else { @attempts[try @find_attempt(job)] }
}

fn Day.is_in_progress(self, job: Str, redone: [Text]) -> Bool {
  @attempt(job, redone) is some(attempt) and attempt.finished is none
}

fn Day.model(self, redone: [Text]) -> Model {
  var model = Model { happened: Map.of_pairs([("", 0)]), open: [], rules: [] }
  for moment in @draft.moments {
    model.add_point(moment.name, @confirmed.get(moment.name), @now)
    model.add_limits(moment.name, moment.earliest, moment.latest)
    model.add_limits(moment.name, @delays.get(moment.name), none)
  }

  for job in @draft.jobs {
    (start, finish) = ("{job.name}.start", "{job.name}.finish")
    attempt = @attempt(job.name, redone)
    model.add_point(start, attempt?.started.minutes, @now)
    model.add_point(finish, attempt?.finished?.minutes, @now)
    model.add_limits(start, job.earliest, job.latest)
    if model.open.has(finish) { model.add(start, finish, job.minutes) }
    if model.open.has(start) { model.add(finish, start, -job.minutes) }
  }

  for gap in @draft.gaps {
    edit rules = if @is_settled(gap, model.happened, redone) { model.settled } else { model.rules }
    rules.push(Rule { sooner: gap.from, later: gap.to, minutes: gap.min })
    if gap.max is some(most) {
      rules.push(Rule { sooner: gap.to, later: gap.from, minutes: -most })
    }
  }

  model
}

// Whether the point has happened, and is a moment, or part of a job that isn't `can_redo` or is
// served.
fn Day.is_for_good(self, point: Str, happened: Map<Text, Int>, visited: [Text] = []) -> Bool {
  job = job_at(point)
  if not happened.has(point) or visited.has(job) { return false }
  if not @draft.jobs.any(it => it.name == job and it.can_redo) { return true }

  onward = @draft.gaps.filter(gap => job_at(gap.from) == job and job_at(gap.to) != job)
  happened.has("{job}.finish")
    and not onward.is_empty()
    and onward.all(gap => @is_for_good(gap.to, happened, visited + [Text(job)]))
}

fn Day.is_settled(self, gap: DraftGap, happened: Map<Text, Int>, redone: [Text]) -> Bool {
  (job, other) = (job_at(gap.from), job_at(gap.to))
  time = happened.get(gap.to) else return false
  if other == job or not @is_for_good(gap.to, happened) { return false }
  if @attempt(job, redone) is some(redo) and redo.started.minutes < time { return false }

  for attempt in @since_entered(job) {
    is_spoiled = attempt.discarded == :spoiled or (redone.has(job) and attempt.discarded is none)
    if not is_spoiled { continue }
    from = if gap.from.ends_with(".start") {
      attempt.started
    } else {
      attempt.finished else continue
    }

    if gap.min <= time - from.minutes <= (gap.max else Int.max_value()) { return true }
  }

  false
}

fn Model.add(edit self, sooner: Str, later: Str, minutes: Int) {
  @rules.push(Rule { sooner, later, minutes })
}

fn Model.add_point(edit self, name: Str, recorded: Int?, now: Int) {
  @add("", name, recorded else now)
  if recorded is some(time) {
    @happened[name] = time
    @add(name, "", -time)
  } else {
    @open.push(name)
  }
}

fn Model.add_limits(edit self, name: Str, earliest: Time?, latest: Time?) {
  if earliest is some(time) and @open.has(name) { @add("", name, time.minutes) }
  if latest is some(time) { @add(name, "", -time.minutes) }
}

// The longest chain of rules that leads to this point from one that has happened.
fn Model.earliest(self, name: Str, visited: [Text] = []) -> Int? {
  if @happened.get(name) is some(time) { return time }
  if visited.has(name) { return none }
  onward = visited + [Text(name)]
  into = (@rules + @settled).filter(rule => rule.later == name)
  into.filter_map(rule => (try @earliest(rule.sooner, onward)) + rule.minutes).max()
}

fn Model.latest(self, name: Str, visited: [Text] = []) -> Int? {
  if @happened.get(name) is some(time) { return time }
  if visited.has(name) { return none }
  onward = visited + [Text(name)]
  out = @rules.filter(rule => rule.sooner == name)
  out.filter_map(rule => (try @latest(rule.later, onward)) - rule.minutes).min()
}

fn Model.short_by(self, rule: Rule) -> Int {
  times = [rule.sooner, rule.later].map(name => @earliest(name) else panic("it's after now"))
  times[0] + rule.minutes - times[1]
}

// The rules that can't be met, because they tie something that's to come to a time that's fixed.
fn Model.unmet(self) -> List<Rule> {
  @rules.filter(
    rule => @open.has(rule.sooner) and @happened.has(rule.later) and @short_by(rule) > 0
  )
}

fn job_at(point: Str) -> Str { point.cut('.').0 }

// Tries every set of jobs, and returns the smallest that leaves nothing for another redo to mend.
fn Day.fewest_redone(self) -> List<Text> {
  var sets: List<List<Text>> = [[]]
  redoable = @draft.jobs.filter(job => job.can_redo).map(job => Text(job.name))
  for name in redoable { sets += sets.map(set => set + [name]) }

  enough = sets.sorted_by(set => set.size).first_where(set => {
    @model(set).unmet().all(rule => not redoable.has(job_at(rule.later))) and @has_cause(set)
  })

  enough else panic("redoing every job leaves none to redo")
}

// Whether these jobs could have spoiled one after another. Giving up a job in progress can settle a
// gap, but that's no cause to.
fn Day.has_cause(self, redone: [Text]) -> Bool {
  redone.is_empty() or redone.any(job => {
    others = redone.filter(it => it != job)
    @model(others).unmet().any(rule => job_at(rule.later) == job) and @has_cause(others)
  })
}

// The day as the staff are shown it. What's spoiled, in conflict or missed goes by `plain`.
fn Day.with_run_sheet(self, plain: Model) -> Model {
  var shown = plain
  for moment in @draft.moments {
    planned = moment.planned else continue
    if @confirmed.has(moment.name) or @delays.has(moment.name) { continue }
    deadline = plain.latest(moment.name) else Int.max_value()
    shown.add("", moment.name, if deadline < planned.minutes { deadline } else { planned.minutes })
  }

  for moment in @draft.moments {
    if moment.planned is none or @confirmed.has(moment.name) { continue }
    shown.add(moment.name, "", -(shown.earliest(moment.name) else panic("it's after now")))
  }

  shown
}

fn Day.awaited(self, model: Model, job: Str) -> Set<Text> {
  gaps = @draft.gaps.filter(gap => gap.to == "{job}.start" and model.open.has(gap.from))
  Set.of(gaps.map(gap => gap.from))
}

fn Day.queue(self, model: Model) -> List<Text> {
  shown = @with_run_sheet(model)
  ready = @draft.jobs.map(job => Text(job.name)).filter(job => {
    model.open.has("{job}.start")
      and shown.earliest("{job}.start") == @now
      and @awaited(model, job).is_empty()
  })

  ready.sorted_by(job => [shown, model].map(it => it.latest("{job}.start") else Int.max_value()))
}

// Tries each job that's ready or in progress one minute later.
fn Day.hinges_on(self, shown: Model, offered: [Text], moment: Occasion) -> List<Text> {
  if moment.planned is none or @confirmed.has(moment.name) { return [] }
  @draft.jobs.map(job => Text(job.name)).filter(job => {
    is_in_progress = shown.happened.has("{job}.start") and shown.open.has("{job}.finish")
    if not is_in_progress and not offered.has(job) { return false }

    point = if is_in_progress { "{job}.finish" } else { "{job}.start" }
    var slower = shown
    slower.add("", point, 1 + (shown.earliest(point) else panic("it's after now")))
    slower.earliest(moment.name) != shown.earliest(moment.name)
  })
}

fn has_moment(draft: Draft, name: Str) -> Bool { draft.moments.any(it => it.name == name) }

// Takes a moment or a job out of the plan, with its gaps.
pub fn without(take draft: Draft, name: Str) -> Draft {
  draft.moments.retain(it => it.name != name)
  draft.jobs.retain(it => it.name != name)
  draft.gaps.retain(gap => job_at(gap.from) != name and job_at(gap.to) != name)
  draft
}

// Whether some chain of these rules leads from `point` back to `goal`, and has gained time by then.
fn gains_time(rules: [Rule], point: Str, goal: Str, minutes: Int, visited: [Text] = []) -> Bool {
  if point == goal { return minutes > 0 }
  if visited.has(point) { return false }
  onward = visited + [Text(point)]
  rules.any(rule => {
    rule.sooner == point and gains_time(rules, rule.later, goal, minutes + rule.minutes, onward)
  })
}

// Whether the plan's gaps could never be met, or its points would wait for each other.
fn is_circular(draft: Draft) -> Bool {
  timing = Day { now: 0, draft }.model([]).rules.filter(it => it.sooner != "" and it.later != "")
  waiting = draft.gaps.map(gap => Rule { sooner: gap.from, later: gap.to, minutes: 1 })
  [timing, waiting].any(
    rules => rules.any(it => gains_time(rules, it.later, it.sooner, it.minutes))
  )
}

// The first job in progress that the draft leaves out.
fn Day.dropped_by(self, draft: Draft) -> Text? {
  redone = @fewest_redone()
  names = @draft.jobs.map(job => Text(job.name))
  names.first_where(
    job => @is_in_progress(job, redone) and not draft.jobs.any(it => it.name == job)
  )
}

// The first moment that the draft would give a new planned time, later than its delay.
fn Day.outplanned_by(self, draft: Draft) -> Text? {
  for moment in @draft.moments {
    until = @delays.get(moment.name) else continue
    planned = draft.moments.first_where(it => it.name == moment.name)?.planned else continue
    if @confirmed.has(moment.name) or moment.planned == planned { continue }
    if planned.minutes > until.minutes { return moment.name }
  }

  none
}

// Returns false, and changes nothing, if the step should be refused.
pub fn Day.apply(edit self, step: Step) -> Bool {
  match step {
    :delay(moment, until) => {
      if not has_moment(@draft, moment) or @confirmed.has(moment) { return false }
      if until.minutes < @now { return false }
      @delays[moment] = until
    }
    :withdraw_delay(moment) => {
      if not has_moment(@draft, moment) { return false }
      @delays.retain((name, _) => name != moment)
    }
    :confirm(moment, at) => {
      if not has_moment(@draft, moment) or @confirmed.has(moment) { return false }
      if at.minutes > @now { return false }
      @confirmed[moment] = at.minutes
    }
    :claim(member, job) => return @start_job(member, job)
    :finish(job) | :release(job) => {
      if not @draft.jobs.any(it => it.name == job) { return false }
      edit attempt = @attempts[@find_attempt(job) else return false]
      if attempt.finished is not none { return false }
      if step is :finish(_) {
        attempt.finished = Time { minutes: @now }
      } else {
        attempt.discarded = :released
      }
    }
    :cancel(job) => {
      if not @draft.jobs.any(it => it.name == job) { return false }
      @draft = without(@draft, job)
      if @find_attempt(job) is some(index) { @attempts[index].discarded = :cancelled }
      @cancelled[job] = @attempts.size
    }
    :replace_plan(draft) => {
      if is_circular(draft) or (@dropped_by(draft) else @outplanned_by(draft)) is not none {
        return false
      }

      @draft = draft
      @delays.retain((name, _) => has_moment(draft, name))
    }
  }

  true
}

// An order to redo a job is final once someone claims that job, or one that it directly follows.
fn Day.start_job(edit self, member: Str, wanted: Text?) -> Bool {
  redone = @fewest_redone()
  offered = @queue(@model(redone))
  job = offered.first_where(it => wanted is none or wanted == it) else return false
  for other in redone {
    follows = @draft.gaps.any(gap => job_at(gap.from) == job and job_at(gap.to) == other)
    if other == job or follows {
      index = @find_attempt(other) else panic("there's nothing to redo")
      @attempts[index].discarded = :spoiled
    }
  }

  started = Time { minutes: @now }
  @attempts.push(AttemptReply { job, by: member, started, finished: none, discarded: none })
  true
}

// Reads a requirement as a caller would.
fn rule_in(said: Requirement) -> Rule {
  (point, from, to) = (said.point else "", said.from else "", said.to else "")
  match (said.not_before, said.not_after, said.at_least, said.at_most) {
    (some(time), none, none, none) => Rule { sooner: "", later: point, minutes: time.minutes }
    (none, some(time), none, none) => Rule { sooner: point, later: "", minutes: -time.minutes }
    (none, none, some(minutes), none) => Rule { sooner: from, later: to, minutes }
    (none, none, none, some(minutes)) => Rule { sooner: to, later: from, minutes: -minutes }
    else => panic("a requirement has one limit")
  }
}

fn Model.check_window(self, shown: Model, name: Str, window: WindowReply) {
  expect window.recorded?.minutes == @happened.get(name)
  expect some(window.earliest.minutes) == shown.earliest(name)
  expect window.latest?.minutes == shown.latest(name)
  expect window.deadline?.minutes == @latest(name)
}

fn Model.check_reports(self, reply: ScheduleReply) {
  // These days are too small to have over 20 conflicts, so every one is listed.
  limits = @unmet().sorted_by(rule => -@short_by(rule))
  expect reply.conflict_count == limits.size
  expect reply.conflicts.map(it => it.short_by) == limits.map(rule => @short_by(rule))
  expect reply.conflict == reply.conflicts.first()
  for place, conflict in reply.conflicts {
    chain = conflict.chain.map(said => rule_in(said))
    expect chain.has(limits[place])
    expect chain.all(rule => @rules.has(rule))
    expect chain.sum(rule => rule.minutes) == conflict.short_by
    for i, rule in chain { expect rule.later == chain[(i + 1) % chain.size].sooner }
  }

  missed = @rules.filter(rule => @happened.has(rule.sooner) and @short_by(rule) > 0)
  expect reply.missed.map(it => (rule_in(it.requirement), it.short_by))
    == missed.map(rule => (rule, @short_by(rule)))
}

fn Day.check_job(self, model: Model, shown: Model, redone: [Text], job: JobReply) {
  model.check_window(shown, "{job.name}.start", job.start)
  model.check_window(shown, "{job.name}.finish", job.finish)

  attempt = @attempt(job.name, redone)
  status: Status = match attempt {
    some(it) => if it.finished is none { :in_progress } else { :done }
    none => if @queue(model).has(job.name) { :ready } else { :held }
  }

  expect job.status == status
  expect job.claimed_by == attempt?.by
  expect job.waiting_for.sorted() == @awaited(model, job.name).keys().sorted()

  was_discarded = @since_entered(job.name).any(it => it.discarded == :spoiled)
  expect job.is_redo == (redone.has(job.name) or was_discarded)
  expect (job.spoiled_by is not none) == redone.has(job.name)
  if job.spoiled_by is some(breach) {
    rule = rule_in(breach.requirement)
    expect model.rules.has(rule) and job_at(rule.later) == job.name and model.open.has(rule.sooner)
    expect breach.short_by > 0

    // Nor would the gap be settled if the job were kept.
    others = redone.filter(it => it != job.name and not @is_in_progress(it, []))
    expect @model(others).rules.has(rule)
  }
}

// What the staff can see of an event.
pub data Seen { plan: Draft, schedule: ScheduleReply, queue: List<Text>, records: RecordsReply }

pub fn Day.check(self, seen: Seen) {
  expect seen.plan == @draft
  expect seen.records.attempts == @attempts
  expect seen.records.moments.map(it => (it.name, it.at.minutes))
    == @confirmed.map((name, minute) => (name, minute))

  redone = @fewest_redone()
  model = @model(redone)
  shown = @with_run_sheet(model)
  model.check_reports(seen.schedule)
  expect seen.queue == @queue(model)

  expect seen.schedule.moments.map(it => it.name) == @draft.moments.map(it => Text(it.name))
  for i, moment in seen.schedule.moments {
    model.check_window(shown, moment.name, moment.window)
    expect moment.delayed_until == @delays.get(moment.name)

    time = @confirmed.get(moment.name) else moment.window.earliest.minutes
    expect moment.planned == @draft.moments[i].planned
    expect moment.late_by == moment.planned.map(planned => time - planned.minutes)
    expect moment.hinges_on == @hinges_on(shown, seen.queue, @draft.moments[i])
  }

  expect seen.schedule.jobs.map(it => it.name) == @draft.jobs.map(it => Text(it.name))
  for job in seen.schedule.jobs { @check_job(model, shown, redone, job) }
}

pub fn Day.check_refusal(self, draft: Draft, reply: Reply) {
  if is_circular(draft) {
    expect reply.text_at("error") is ("impossible_plan" | "circular_plan")
  } else if @dropped_by(draft) is some(job) {
    expect reply.text_at("error") == "job_in_progress" and reply.text_at("message").contains(job)
  } else if @outplanned_by(draft) is some(moment) {
    expect reply.text_at("error") == "moment_delayed" and reply.text_at("message").contains(moment)
  }
}
