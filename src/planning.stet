// The routes by which a manager enters an event's plan.
import server/http { Request, Response, SignedIn }
import server/verbs { Verbs }
import ./access
import ./plan { Draft }
import ./state { database }

pub fn add_routes(edit router: http.Router<Text>) {
  router.read("GET /events/:id/plan", show_plan)
  router.with(http.Options { max_body: 1 << 20 }, group => {
    group.write("PUT /events/:id/plan", replace_plan)
  })
}

fn show_plan(caller: SignedIn<Text>, request: Request, id: Str) -> Draft {
  database.read(request, state => {
    access.event(state, access.viewer_for(caller), id, :staff).plan.to_draft()
  })
}

// A plan is replaced whole, so that a job is never on offer before its gaps have been entered.
fn replace_plan(caller: SignedIn<Text>, request: Request, id: Str, draft: Draft) -> Response {
  database.write(request, caller, (state, tx) => {
    var event = access.event(state, access.writer_for(tx), id, :manager)
    event.plan = draft.to_plan()
    state.save_event(id, event)
    http.empty(204)
  })
}
