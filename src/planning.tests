import json
import server/scenarios
import ./scenes { Party, champagne_plan, set_up_party, with_server }

test "the staff read the plan that the manager entered, and can't change it" with scenarios {
  with_server(() => {
    Party { path, manager, sam, .. } = set_up_party()
    expect sam.get("{path}/plan").int_at("jobs.size") == 0
    expect manager.put("{path}/plan", champagne_plan).status() == 204
    expect sam.put("{path}/plan", `{}`).status() == 403

    saved = sam.get("{path}/plan").body
    expect json.decode<Draft>(saved) == json.decode<Draft>(champagne_plan)
    expect manager.put("{path}/plan", saved).status() == 204
  })
}

test "a bad plan is refused with the field that's wrong, and the old one stays" with scenarios {
  with_server(() => {
    Party { path, manager, .. } = set_up_party()
    _ = manager.put("{path}/plan", champagne_plan)
    bad_plans = [
      (`{"moments":[{"name":"a"},{"name":"a"}]}`, "moments[1].name"),
      (`{"moments":[{"name":"a"}],"jobs":[{"name":"a","minutes":1}]}`, "jobs[0].name"),
      (`{"moments":[{"name":"a.start"}]}`, "moments[0].name"),
      (`{"moments":[{"name":"a","latest":"2027-03-01T10:00:30Z"}]}`, "moments[0].latest"),
      (`{"jobs":[{"name":"a","minutes":0}]}`, "jobs[0].minutes"),
      (`{"jobs":[{"name":"a","minutes":1}],"gaps":[{"from":"a.start","to":"a"}]}`, "gaps[0].to"),
      (`{"gaps":[{"from":"a","to":"b","min":-1}]}`, "gaps[0].min"),
    ]

    for (plan, field) in bad_plans {
      reply = manager.put("{path}/plan", plan)
      expect reply.status() == 400 and reply.text_at("field") == field
    }

    expect manager.get("{path}/plan").text_at("jobs.0.name") == "pour"
  })
}
