// What has really happened at an event. It goes by names, so it outlasts any change to the plan.
import error
import server/store

pub type Records {
  pub readonly confirmed: Map<Text, Int> = Map(),  // the minute of each moment that has happened
}
  claim every method { @keeps_times_of(old self) }

pub Records is store.Row
pub Records is Equal

pub fn Records.new() -> Records { Records {} }

// Whether each time that was recorded `earlier` is still here, and hasn't moved.
pub fn Records.keeps_times_of(self, earlier: Records) -> Bool {
  every moment, minute in earlier.confirmed { @confirmed.get(moment) == minute }
}

pub fn Records.size(self) -> Int { @confirmed.size }

pub fn Records.confirm(edit self, moment: Str, minute: Int, now: Int) {
  claim succeeds == (minute <= now and not (old @confirmed).has(moment))
  claim if succeeds { @confirmed.get(moment) == minute }

  if @confirmed.has(moment) { fail already_confirmed() }
  if minute > now {
    fail error.with_field(error.bad_request("can't be in the future"), "at")
  }

  @confirmed[moment] = minute
}

pub fn already_confirmed() -> error.Error {
  error.conflict("this moment has already happened", code: "already_confirmed")
}
