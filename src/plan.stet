// What the manager enters: the day's moments, its jobs, and the gaps between them.
//
// Each moment is one point in time, and each job is two: its start and its finish. Points are
// numbered from 1, with the moments first, since 0 is the network's origin.
import error
import json { Json }
import ./times { Time }

const name_bytes = ascii_set("abcdefghijklmnopqrstuvwxyz0123456789-_")

pub type Name = Text
  where 1 <= it.size <= 40 and it.bytes.all(byte => name_bytes.has(byte)),
    "must have 1 to 40 lower-case letters, digits, hyphens or underscores"

pub type Note = Text where it.char_count() <= 200, "must have at most 200 characters"

const minutes_in_a_year = 525_600
pub type Minutes = Int where 0 <= it <= minutes_in_a_year
pub type SomeMinutes = Int where 1 <= it <= minutes_in_a_year

// A moment in the celebration, such as the toast. `planned` is its time on the run sheet, which the
// staff work to, but which isn't a requirement.
pub data Occasion {
  name: Name,
  earliest: Time? = none,
  latest: Time? = none,
  planned: Time? = none,
}

// `earliest` and `latest` limit its start.
pub data Job {
  name: Name,
  minutes: SomeMinutes,
  note: Note = "",
  can_redo: Bool = false,
  earliest: Time? = none,
  latest: Time? = none,
}

// The point `to` follows the point `from`, by `min` to `max` minutes.
pub data Gap { from: Size, to: Size, min: Minutes, max: Minutes? }

pub fn Gap.allows(self, minutes: Int) -> Bool {
  minutes >= @min and if @max is some(most) { minutes <= most } else { true }
}

pub data Plan { moments: List<Occasion> = [], jobs: List<Job> = [], gaps: List<Gap> = [] }
  where every gap in gaps {
    1 <= gap.from <= moments.size + 2 * jobs.size and 1 <= gap.to <= moments.size + 2 * jobs.size
  }

pub fn Plan.moment_point(self, moment: Size) -> Size { 1 + moment }
pub fn Plan.start_point(self, job: Size) -> Size { 1 + @moments.size + 2 * job }
pub fn Plan.finish_point(self, job: Size) -> Size { @start_point(job) + 1 }
pub fn Plan.point_count(self) -> Size { @start_point(@jobs.size) }

pub fn Plan.find_moment(self, name: Str) -> Size? { @moments.find_where(it => it.name == name) }

pub fn Plan.find_job(self, name: Str) -> Size? {
  claim if result is some(index) {
    @jobs[index].name == name
  } else {
    every job in @jobs { job.name != name }
  }

  @jobs.find_where(it => it.name == name)
}

// Returns the job that starts or finishes at this point, if one does.
pub fn Plan.job_at(self, point: Size) -> Size? {
  if point > @moments.size { (point - 1 - @moments.size) / 2 } else { none }
}

// As in "toast", "pour.start" or "pour.finish".
pub fn Plan.point_name(self, point: Size) -> Text {
  job = @job_at(point) else return @moments[point - 1].name
  "{@jobs[job].name}.{if point == @start_point(job) { "start" } else { "finish" }}"
}

// Returns the plan without this job, or any gap from or to it. Later points move up by its two.
pub fn Plan.without_job(self, job: Size) -> Plan {
  require job < @jobs.size
  claim result.lacks_just(self, job)

  start = @start_point(job)
  kept = @gaps.filter(gap => @job_at(gap.from) != job and @job_at(gap.to) != job)
  gaps =
    kept.map(gap => Gap { ..gap, from: moved_up(gap.from, start), to: moved_up(gap.to, start) })
  var jobs = copy @jobs
  _ = jobs.remove(job)
  Plan { moments: copy @moments, jobs, gaps }
}

// Whether this is the `earlier` plan less one job and its gaps, with the rest in the same order.
pub spec fn Plan.lacks_just(self, earlier: Plan, job: Size) -> Bool {
  ends = [earlier.start_point(job), earlier.finish_point(job)]
  kept = earlier.gaps.filter(gap => not ends.has(gap.from) and not ends.has(gap.to))
  keeps_gaps = @gaps.size == kept.size and every i, was in kept {
    gap = @gaps[i]
    gap.min == was.min
      and gap.max == was.max
      and @is_same_point(gap.from, earlier, was.from)
      and @is_same_point(gap.to, earlier, was.to)
  }

  job < earlier.jobs.size
    and @moments == earlier.moments
    and @jobs == earlier.jobs[..job] + earlier.jobs[job + 1..]
    and keeps_gaps
}

// Whether two plans' points are the same moment, or the same end of the same job.
spec fn Plan.is_same_point(self, point: Size, other: Plan, its_point: Size) -> Bool {
  match (@job_at(point), other.job_at(its_point)) {
    (none, none) => @moments.get(point - 1) == other.moments.get(its_point - 1)
    (some(job), some(its_job)) => @jobs.get(job) == other.jobs.get(its_job)
      and point - @start_point(job) == its_point - other.start_point(its_job)
    else => false
  }
}

// `Draft.to_plan` refuses a plan that doesn't.
pub spec fn Plan.names_each_job_once(self) -> Bool {
  every later, job in @jobs {
    every sooner in 0..later { @jobs[sooner].name != job.name }
  }
}

fn moved_up(point: Size, removed_start: Size) -> Size {
  if point > removed_start + 1 { point - 2 } else { point }
}

// A plan as callers send and receive it, whose gaps name their points.
pub data Draft is Json { moments: DraftMoments = [], jobs: DraftJobs = [], gaps: DraftGaps = [] }
pub data DraftGap { from: Text, to: Text, min: Minutes = 0, max: Minutes? = none }

pub type DraftMoments = List<Occasion> where it.size <= 100, "can have at most 100 items"
pub type DraftJobs = List<Job> where it.size <= 200, "can have at most 200 items"
pub type DraftGaps = List<DraftGap> where it.size <= 1000, "can have at most 1,000 items"

// Fails with 400 if a name is used twice, or a gap names a point that isn't in the draft.
pub fn Draft.to_plan(self) -> Plan {
  var names = Set<Text>()
  for i, moment in @moments { add_name(edit names, moment.name, "moments[{i}].name") }
  for i, job in @jobs { add_name(edit names, job.name, "jobs[{i}].name") }

  outline = Plan { moments: @moments, jobs: @jobs }
  var points = Map<Text, Size>(), gaps = List<Gap>()
  for point in 1..outline.point_count() { points[outline.point_name(point)] = point }
  for i, gap in @gaps {
    from = find_point(points, gap.from, "gaps[{i}].from")
    to = find_point(points, gap.to, "gaps[{i}].to")
    gaps.push(Gap { from, to, min: gap.min, max: gap.max })
  }

  Plan { ..outline, gaps }
}

fn add_name(edit names: Set<Text>, name: Str, field: Str) {
  if names.has(name) {
    fail error.with_field(error.bad_request("is used twice"), field)
  }

  names.add(name)
}

fn find_point(points: Map<Text, Size>, name: Str, field: Str) -> Size {
  error.check_field(field, points.get(name), "must be a moment, JOB.start or JOB.finish")
}

pub fn Plan.to_draft(self) -> Draft {
  gaps = @gaps.map(gap => {
    DraftGap { from: @point_name(gap.from), to: @point_name(gap.to), min: gap.min, max: gap.max }
  })

  Draft { moments: @moments, jobs: @jobs, gaps }
}
