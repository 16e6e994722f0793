// The routes for events, and for who works at each.
import error
import json { Json }
import server/http { Created, Reply, Request, Response, SignedIn }
import server/private_rows { Private }
import server/verbs { Verbs }
import ./access { Role }
import ./state { database, Event, State, Title }

pub fn add_routes(edit router: http.Router<Text>) {
  router.write("POST /events", create)
  router.read("GET /events", list)
  router.read("GET /events/:id", show)
  router.write("DELETE /events/:id", delete)
  router.write("POST /events/:id/staff", add_staff)
  router.write("DELETE /events/:id/staff/:member", remove_staff)
}

data NewEvent is Json { title: Title }
data EventSummary is Json { id: Text, title: Text }

fn create(caller: SignedIn<Text>, request: Request, new: NewEvent) -> Response {
  database.write(request, caller, (state, tx) => {
    id = tx.new_id()
    manager = error.found(tx.members.get(tx.user_id))
    state.events.insert(id, Private(tx.user_id, Event { title: new.title }))
    state.crew.put((id, tx.user_id), manager.name)
    Created(EventSummary { id, title: new.title }).respond()
  })
}

data Wanted is http.Query { from: Text = "" }
data EventPage { events: List<EventSummary>, next: Text? }
EventPage is Json { writes_null = true }

fn list(caller: SignedIn<Text>, request: Request, wanted: Wanted) -> EventPage {
  database.read(request, state => {
    viewer = access.viewer_for(caller)
    seats = state.crew.all_with_key(it => it.member, viewer.id)
    page = seats.page(wanted.from, 50, ((id, _), _) => {
      EventSummary { id, title: access.event(state, viewer, id, :staff).title }
    })

    EventPage { events: page.items, next: page.next }
  })
}

data CrewMember is Json { id: Text, name: Text, role: Role }
data EventDetails is Json { id: Text, title: Text, crew: List<CrewMember> }

fn crew_member(state: State, event_id: Str, id: Str, name: Str) -> CrewMember {
  role = access.role(state, event_id, id) else panic("they're on the crew")
  CrewMember { id, name, role }
}

fn show(caller: SignedIn<Text>, request: Request, id: Str) -> EventDetails {
  database.read(request, state => {
    event = access.event(state, access.viewer_for(caller), id, :staff)
    seats = state.crew.all().under(id).to_list()
    crew = seats.map(((key, name)) => crew_member(state, id, key.1, name))
    EventDetails { id, title: event.title, crew }
  })
}

fn delete(caller: SignedIn<Text>, request: Request, id: Str) -> Response {
  database.write(request, caller, (state, tx) => {
    _ = access.event(state, access.writer_for(tx), id, :manager)
    state.remove_event(id)
    http.empty(204)
  })
}

data NewStaff is Json { name: Text }

fn add_staff(caller: SignedIn<Text>, request: Request, id: Str, new: NewStaff) -> Response {
  access.write(caller, request, id, (state, tx) => {
    _ = access.event(state, access.writer_for(tx), id, :manager)

    // The server checks nobody's name, so it doesn't ask for an email address to be confirmed.
    member = error.check_field("name", tx.members.any_by_name(new.name), "isn't anyone's name")
    state.crew.put((id, member.id), member.name)
    Created(crew_member(state, id, member.id, member.name)).respond()
  })
}

fn remove_staff(caller: SignedIn<Text>, request: Request, id: Str, member: Str) -> Response {
  database.write(request, caller, (state, tx) => {
    access.permit_dismissal(state, access.writer_for(tx), id, member)
    if error.found(access.role(state, id, member)) is :manager {
      fail error.conflict("the manager can't leave, but can delete the event", code: "is_manager")
    }

    state.crew.remove((id, member))
    http.empty(204)
  })
}
