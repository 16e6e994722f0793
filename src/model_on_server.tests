// Plays random days on the server, and compares each reply with the model. It plays far fewer than
// model_in_memory.tests, but takes in the routes, the JSON and the disk.
import json { Json }
import random
import server/scenarios { Reply, power_loss, start }
import ./model { Day, Seen, Step }
import ./plan { Draft }
import ./random_days { dawn, random_draft, random_step }
import ./replies { JobReply, RecordsReply, ScheduleReply }
import ./scenes { Party, hire, in_short, move_clock_to, set_up_party, with_server }
import ./times { Time }

// Sends the step to its route. The manager finishes and releases jobs, whoever claimed them.
fn Party.send(self, step: Step) -> Reply {
  match step {
    :delay(moment, until) => @delay(moment, in_short("{until}"))
    :withdraw_delay(moment) => @withdraw_delay(moment)
    :confirm(moment, at) => @confirm(moment, in_short("{at}"))
    :claim(member, job) => {
      client = if member == "sam" { @sam } else { @tia }
      if job is some(name) {
        @work(client, "claim", name)
      } else {
        client.post("{@path}/claim", "")
      }
    }
    :finish(job) => @work(@manager, "finish", job)
    :release(job) => @work(@manager, "release", job)
    :cancel(job) => @cancel(job)
    :replace_plan(draft) => @put_plan(json.encode(draft))
  }
}

data Offer is Json { is_impossible: Bool, jobs: List<JobReply> }

// `staff` has each member's id and name. The model goes by their names.
fn with_names(reply: Reply, staff: [(Text, Text)]) -> Text {
  var body = Text(reply.body)
  for (id, name) in staff { body = body.replace(id, name) }
  body
}

fn Party.look(self, staff: [(Text, Text)]) -> Seen {
  whole = json.decode<ScheduleReply>(with_names(@schedule(), staff))
  offer = json.decode<Offer>(with_names(@tia.get("{@path}/queue"), staff))
  expect offer.is_impossible == (whole.conflict is not none)
  expect offer.jobs.all(job => whole.jobs.has(job))

  records = json.decode<RecordsReply>(with_names(@tia.get("{@path}/records"), staff))
  plan = json.decode<Draft>(@tia.get("{@path}/plan").body)
  Seen { plan, schedule: whole, queue: offer.jobs.map(job => job.name), records }
}

test "through a random day, the server agrees with the model" (seed: u64) with scenarios {
  set_time_limit(120s)
  with_server(() => {
    party = set_up_party()
    staff = ["sam", "tia"].map(name => (hire(party.manager, party.path, name), Text(name)))
    var rng = random.new(seed), day = Day { now: dawn + 3 }
    first = random_draft(edit rng)
    for turn in 0..40 {
      move_clock_to(in_short("{Time { minutes: day.now }}"))
      step: Step = if turn == 0 {
        :replace_plan(first)
      } else {
        random_step(edit rng, first, day.now)
      }

      reply = party.send(step)
      expect reply.status() is (200 | 204 | 400 | 404 | 409)
      if step is :replace_plan(draft) { day.check_refusal(draft, reply) }
      expect (reply.status() < 300) == day.apply(step)

      seen = party.look(staff)
      day.check(seen)

      // A change replies with what follows from it.
      if reply.status() == 200 {
        body = with_names(reply, staff)
        if step is (:claim(_, _) | :finish(_) | :release(_)) {
          expect seen.schedule.jobs.has(json.decode<JobReply>(body))
        } else {
          expect json.decode<ScheduleReply>(body) == seen.schedule
        }
      }

      if rng.below(20) == 0 {
        power_loss()
        start([])
      }

      day.now += rng.below(3)
    }
  })
}
