// The routes for events.
import json { Json }
import server/http { Created, Reply, Request, Response, SignedIn }
import server/private_rows { Private }
import server/verbs { Verbs }
import ./state { database, Event, Title }

pub fn add_routes(edit router: http.Router<Text>) { router.write("POST /events", create) }

data NewEvent is Json { title: Title }
data EventSummary is Json { id: Text, title: Text }

fn create(caller: SignedIn<Text>, request: Request, new: NewEvent) -> Response {
  database.write(request, caller, (state, tx) => {
    id = tx.new_id()
    state.events.insert(id, Private(tx.user_id, Event { title: new.title }))
    Created(EventSummary { id, title: new.title }).respond()
  })
}
