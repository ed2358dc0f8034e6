// One trainee's exercise. It carries out each command and words the reply, and never waits.
import ./protocol
import ./routes { Routes }

pub type Session { routes: Routes = Routes.new() }

pub fn Session.new() -> Session { Session {} }

// Returns the whole reply, whose last line begins with OK, or fails with a Refusal.
pub fn Session.respond(edit self, line: [u8]) -> Text {
  match protocol.parse(line) {
    :route(name) => {
      @routes.begin_route(name)
      "OK route {name}\n"
    }
    :stop(address) => {
      @routes.add_stop(address)
      "OK {@routes.describe(@routes.stops.size - 1)}\n"
    }
  }
}
