// Random plans and steps, for the tests that compare the code with model.tests.
import random
import ./model { Step, without }
import ./plan { Draft, DraftGap, Job, Occasion }
import ./times { Time }

const moments: List<Text> = ["speeches", "toast"]
pub const jobs: List<Text> = ["chill", "pour", "serve"]
pub const dawn = 30_064_860  // 09:00 on the day of a scene

fn sometimes(edit rng: random.Rng, from: Int, to: Int) -> Time? {
  if rng.below(4) == 0 { Time { minutes: dawn + from + rng.below(to - from) } } else { none }
}

// Most gaps go with the order of the day, so that most plans are accepted.
pub fn random_draft(edit rng: random.Rng) -> Draft {
  points = [
    "chill.start", "chill.finish", "speeches", "pour.start", "pour.finish", "toast", "serve.start",
    "serve.finish",
  ]
  var draft = Draft {}
  for name in moments {
    draft.moments.push(Occasion {
      name,
      earliest: sometimes(edit rng, 0, 20),
      latest: sometimes(edit rng, 10, 50),
      planned: if rng.below(2) == 0 { Time { minutes: dawn + rng.below(40) } } else { none },
    })
  }

  for name in jobs {
    (minutes, can_redo) = (1 + rng.below(4), rng.below(3) > 0)
    (earliest, latest) = (sometimes(edit rng, 0, 10), sometimes(edit rng, 5, 50))
    draft.jobs.push(Job { name, minutes, can_redo, earliest, latest })
  }

  for _ in 0..2 + rng.below(5) {
    from = rng.below(7)
    to = if rng.below(8) == 0 { rng.below(8) } else { from + 1 + rng.below(7 - from) }
    least = rng.below(2) * rng.below(4)
    most = if rng.below(3) > 0 { some(least + rng.below(9)) } else { none }
    draft.gaps.push(DraftGap { from: points[from], to: points[to], min: least, max: most })
  }

  draft
}

// A plan in which redos are common, since the pouring goes stale before the toast. It also has gaps
// to the speeches and the serving, which can happen in between.
pub fn random_draft_with_redos(edit rng: random.Rng) -> Draft {
  var draft = random_draft(edit rng)
  draft.jobs[1].can_redo = true
  draft.gaps = [DraftGap { from: "pour.start", to: "toast", max: 4 + rng.below(4) }]
  ends = ["speeches", "speeches", "toast", "serve.start", "serve.finish"]
  for _ in 0..2 + rng.below(3) {
    from = ["pour.start", "pour.finish"][rng.below(2)]
    least = rng.below(2) * rng.below(4)
    most = if rng.below(2) == 0 { some(least + rng.below(12)) } else { none }
    draft.gaps.push(DraftGap { from, to: ends[rng.below(5)], min: least, max: most })
  }

  draft
}

// A plan in which the chilling goes stale before the toast, often once the jobs that follow it have
// been done for the speeches.
pub fn random_draft_with_servings(edit rng: random.Rng) -> Draft {
  var draft = Draft {
    moments: moments.map(name => Occasion { name }),
    jobs: jobs.map(name => Job { name, minutes: 1, can_redo: name != "serve" or rng.below(4) > 0 }),
    gaps: [DraftGap { from: "chill.start", to: "toast", max: 8 + rng.below(30) }],
  }

  ties = [("chill", "pour"), ("pour", "serve"), ("chill", "serve"), ("serve", "pour")]
  for i, (job, next) in ties {
    if rng.below(4) < i { continue }
    (from, to) = ([".start", ".finish"][rng.below(2)], [".start", ".finish"][rng.below(2)])
    most = if rng.below(4) == 0 { some(4 + rng.below(30)) } else { none }
    draft.gaps.push(DraftGap { from: job + from, to: next + to, min: rng.below(2), max: most })
  }

  for job in ["pour", "serve"] {
    if rng.below(4) > 0 {
      draft.gaps.push(DraftGap { from: "{job}.finish", to: "speeches" })
    }
  }

  draft
}

// A new plan is the first one again or a wholly new one. It may leave something out, and may list
// its moments and jobs in another order, which changes their numbers.
fn random_revision(edit rng: random.Rng, first: Draft) -> Draft {
  var draft = if rng.below(3) == 0 { random_draft(edit rng) } else { first }
  if rng.below(3) == 0 { draft = without(draft, (moments + jobs)[rng.below(5)]) }
  rng.shuffle(edit draft.moments)
  rng.shuffle(edit draft.jobs)
  draft
}

pub fn random_step(edit rng: random.Rng, first: Draft, now: Int) -> Step {
  (moment, job) = (moments[rng.below(2)], jobs[rng.below(3)])

  // This is rare, so that most of a day has all its jobs.
  if rng.below(30) == 0 { return :cancel(job) }

  match rng.below(16) {
    0..=1 => :delay(moment, Time { minutes: now - 2 + rng.below(17) })
    2 => :withdraw_delay(moment)
    3 => :confirm(moment, Time { minutes: now + 1 - rng.below(4) })
    4 => :replace_plan(random_revision(edit rng, first))
    5 => :release(job)
    6..=8 => :claim("sam", none)
    9..=10 => :claim("tia", job)
    else => :finish(job)
  }
}
