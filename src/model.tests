// Plays random days, and compares each schedule, as it's sent, with a slow model. The model goes by
// names and by the words of README.md, and calls none of the code that works a schedule out.
import random
import ./plan { Draft, DraftGap, Job, Occasion }
import ./replies { ScheduleReply, WindowReply }
import ./requirements
import ./schedule
import ./state { Event }
import ./times { Time }
import ./wording { Requirement }
import ./work

const moments: List<Text> = ["speeches", "toast"]
const jobs: List<Text> = ["chill", "pour", "serve"]

// The point `later` is at least `minutes` after `sooner`. The point "" is always at minute 0.
data Rule { sooner: Text, later: Text, minutes: Int }

// The day as it would stand if some jobs were to be redone.
data Model { happened: Map<Text, Int>, open: List<Text>, rules: List<Rule> }

fn model_of(draft: Draft, event: Event, redone: [Text], now: Int) -> Model {
  var model = Model { happened: Map.of_pairs([("", 0)]), open: [], rules: [] }
  for moment in draft.moments {
    model.add_point(moment.name, event.records.confirmed.get(moment.name), now)
    model.add_limits(moment.name, moment.earliest, moment.latest)
    model.add_limits(
      moment.name,
      event.delays.get(moment.name).map(it => Time { minutes: it }),
      none,
    )
  }

  for job in draft.jobs {
    (start, finish) = ("{job.name}.start", "{job.name}.finish")
    last = event.records.attempts.last_where(it => it.job == job.name)
    attempt = if redone.has(job.name) or last?.discarded is not none { none } else { last }
    model.add_point(start, attempt?.started, now)
    model.add_point(finish, attempt?.finished, now)
    model.add_limits(start, job.earliest, job.latest)
    if model.open.has(finish) { model.add(start, finish, job.minutes) }
    if model.open.has(start) { model.add(finish, start, -job.minutes) }
  }

  for gap in draft.gaps {
    model.add(gap.from, gap.to, gap.min)
    if gap.max is some(most) { model.add(gap.to, gap.from, -most) }
  }

  model
}

fn Model.add(edit self, sooner: Str, later: Str, minutes: Int) {
  @rules.push(Rule { sooner, later, minutes })
}

fn Model.add_point(edit self, name: Str, recorded: Int?, now: Int) {
  @add("", name, recorded else now)
  if recorded is some(time) {
    @happened[name] = time
    @add(name, "", -time)
  } else {
    @open.push(name)
  }
}

fn Model.add_limits(edit self, name: Str, earliest: Time?, latest: Time?) {
  if earliest is some(time) and @open.has(name) { @add("", name, time.minutes) }
  if latest is some(time) { @add(name, "", -time.minutes) }
}

// The longest chain of rules that leads to this point from one that has happened.
fn Model.earliest(self, name: Str, visited: [Text] = []) -> Int? {
  if @happened.get(name) is some(time) { return time }
  if visited.has(name) { return none }
  onward = visited + [Text(name)]
  into = @rules.filter(rule => rule.later == name)
  into.filter_map(rule => (try @earliest(rule.sooner, onward)) + rule.minutes).max()
}

fn Model.latest(self, name: Str, visited: [Text] = []) -> Int? {
  if @happened.get(name) is some(time) { return time }
  if visited.has(name) { return none }
  onward = visited + [Text(name)]
  out = @rules.filter(rule => rule.sooner == name)
  out.filter_map(rule => (try @latest(rule.later, onward)) - rule.minutes).min()
}

fn Model.short_by(self, rule: Rule) -> Int {
  times = [rule.sooner, rule.later].map(name => @earliest(name) else panic("it's after now"))
  times[0] + rule.minutes - times[1]
}

// The rules that can't be met, because they tie something that's to come to a time that's fixed.
fn Model.unmet(self) -> List<Rule> {
  @rules.filter(
    rule => @open.has(rule.sooner) and @happened.has(rule.later) and @short_by(rule) > 0
  )
}

// Tries every set of jobs, and returns the smallest that leaves nothing for another redo to mend.
fn fewest_redone(draft: Draft, event: Event, now: Int) -> List<Text> {
  var sets: List<List<Text>> = [[]]
  redoable = draft.jobs.filter(job => job.can_redo).map(job => Text(job.name))
  for name in redoable { sets += sets.map(set => set + [name]) }

  enough = sets.sorted_by(set => set.size).first_where(set => {
    model_of(draft, event, set, now).unmet().all(rule => not redoable.has(rule.later.cut('.').0))
  })

  enough else panic("redoing every job leaves none to redo")
}

// Reads a requirement as a caller would.
fn rule_in(said: Requirement) -> Rule {
  (point, from, to) = (said.point else "", said.from else "", said.to else "")
  match (said.not_before, said.not_after, said.at_least, said.at_most) {
    (some(time), none, none, none) => Rule { sooner: "", later: point, minutes: time.minutes }
    (none, some(time), none, none) => Rule { sooner: point, later: "", minutes: -time.minutes }
    (none, none, some(minutes), none) => Rule { sooner: from, later: to, minutes }
    (none, none, none, some(minutes)) => Rule { sooner: to, later: from, minutes: -minutes }
    else => panic("a requirement has one limit")
  }
}

fn Model.check_window(self, name: Str, window: WindowReply) {
  expect window.recorded?.minutes == @happened.get(name)
  expect some(window.earliest.minutes) == @earliest(name)
  expect window.latest?.minutes == @latest(name)
}

fn Model.check_reports(self, reply: ScheduleReply) {
  expect reply.conflict?.short_by == @unmet().map(rule => @short_by(rule)).max()
  if reply.conflict is some(conflict) {
    chain = conflict.chain.map(said => rule_in(said))
    expect chain.all(rule => @rules.has(rule))
    expect chain.sum(rule => rule.minutes) == conflict.short_by
    for i, rule in chain { expect rule.later == chain[(i + 1) % chain.size].sooner }
  }

  missed = @rules.filter(rule => @happened.has(rule.sooner) and @short_by(rule) > 0)
  expect reply.missed.map(it => (rule_in(it.requirement), it.short_by))
    == missed.map(rule => (rule, @short_by(rule)))
}

fn check_schedule(draft: Draft, event: Event, now: Int) {
  day = schedule.of(event, now)
  reply = replies.whole(event, day)
  redone = fewest_redone(draft, event, now)
  expect reply.jobs.filter(job => job.spoiled_by is not none).map(job => job.name) == redone

  model = model_of(draft, event, redone, now)
  model.check_reports(reply)
  for moment in reply.moments { model.check_window(moment.name, moment.window) }
  for job in reply.jobs {
    model.check_window("{job.name}.start", job.start)
    model.check_window("{job.name}.finish", job.finish)
  }

  ready = jobs.filter(job => {
    start = "{job}.start"
    model.open.has(start)
      and model.earliest(start) == now
      and draft.gaps.all(gap => gap.to != start or model.happened.has(gap.from))
  })

  expect day.queue.map(job => jobs[job])
    == ready.sorted_by(job => model.latest("{job}.start") else Int.max_value())
}

fn sometimes(edit rng: random.Rng, from: Int, to: Int) -> Time? {
  if rng.below(4) == 0 { Time { minutes: from + rng.below(to - from) } } else { none }
}

// Most gaps go with the order of the day, so that most plans are accepted.
fn random_draft(edit rng: random.Rng) -> Draft {
  points = [
    "chill.start", "chill.finish", "speeches", "pour.start", "pour.finish", "toast", "serve.start",
    "serve.finish",
  ]
  var draft = Draft {}
  for name in moments {
    draft.moments.push(Occasion {
      name,
      earliest: sometimes(edit rng, 0, 20),
      latest: sometimes(edit rng, 10, 50),
    })
  }

  for name in jobs {
    (minutes, can_redo) = (1 + rng.below(4), rng.below(3) > 0)
    (earliest, latest) = (sometimes(edit rng, 0, 10), sometimes(edit rng, 5, 50))
    draft.jobs.push(Job { name, minutes, can_redo, earliest, latest })
  }

  for _ in 0..2 + rng.below(5) {
    from = rng.below(7)
    to = if rng.below(8) == 0 { rng.below(8) } else { from + 1 + rng.below(7 - from) }
    least = rng.below(2) * rng.below(4)
    most = if rng.below(3) > 0 { some(least + rng.below(9)) } else { none }
    draft.gaps.push(DraftGap { from: points[from], to: points[to], min: least, max: most })
  }

  draft
}

// Does something that the manager or the staff might, which may be refused.
fn random_step(edit rng: random.Rng, edit event: Event, now: Int) {
  (moment, job) = (moments[rng.below(2)], jobs[rng.below(3)])
  match rng.below(12) {
    0 => event.delays[moment] = now + rng.below(15)
    1 => event.records.confirm(moment, now - rng.below(3), now)
    2 => event.records.release(job)
    3..=5 => { _ = work.take_job(edit event, none, "sam", now) }
    6 => { _ = work.take_job(edit event, job, "tia", now) }
    else => event.records.finish(job, now)
  }
}

test "through a random day, each schedule agrees with the model" (seed: u64) {
  set_time_limit(120s)
  var rng = random.new(seed), now = 3
  draft = random_draft(edit rng)
  var event = Event { title: "A wedding", plan: draft.to_plan() }
  if requirements.impossible_circle(event.plan) is not none { return }
  if requirements.waiting_circle(event.plan) is not none { return }

  for _ in 0..30 {
    check_schedule(draft, event, now)
    random_step(edit rng, edit event, now) catch _ {}
    now += rng.below(3)
    for job in jobs {
      expect event.records.attempts.count(it => it.job == job and it.discarded is none) <= 1
    }
  }
}
