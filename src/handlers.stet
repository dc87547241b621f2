// Carries out one request. A change gets its reply only once it's on disk.
import error
import server/rules
import ./messages { Refusal, Reply, Request }
import ./state { database }

pub fn respond(request: Request) -> Reply {
  carry_out(request) catch e {
    match e {
      Refusal(refusal) => :refused(refusal)
      error.Error(failure) => {
        Log.line("can't save a change: {failure}")
        :refused(:try_later)
      }
    }
  }
}

fn carry_out(request: Request) -> Reply {
  match request {
    :announce(id, announcement) => {
      database.change(rules.no_caller(), (state, _) => state.announce(id, announcement))
      :done
    }
  }
}
