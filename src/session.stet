// One trainee's exercise. It carries out each command and words the reply, and never waits.
import ./mail { Mail }
import ./refusal { Refusal }
import ./plan { BinCount, Capacity, Plan }
import ./protocol
import ./reports
import ./routes { Routes }

pub type Session {
  routes: Routes = Routes.new(),
  mail: Mail = Mail.new(),
  bins: BinCount = 4,
  capacity: Capacity = 10,
}

pub fn Session.new() -> Session { Session {} }

// Returns the whole reply, whose last line begins with OK, or fails with a Refusal.
pub fn Session.respond(edit self, line: [u8]) -> Text {
  match protocol.parse(line) {
    :route(name) => {
      @routes.begin_route(name)
      "OK route {name}\n"
    }
    :stop(address) => {
      @routes.add_stop(address)
      "OK {@routes.describe(@routes.stops.size - 1)}\n"
    }
    :setup(bins, capacity) => {
      @bins = bins
      @capacity = capacity
      "OK bins {bins} capacity {capacity}\n"
    }
    :plan => reports.assignments(@routes, @plan())
    :letter(address) => {
      stop = @routes.find_stop(address) else fail Refusal.unknown_address
      @mail.add(stop)
      "OK letter {@mail.letters.size} {@routes.describe(stop)}\n"
    }
    :mail(count, seed) => {
      @mail.make_up(count, @routes.stops.size, seed)
      "OK letters {@mail.letters.size}\n"
    }
  }
}

fn Session.plan(self) -> Plan { Plan(@bins, @routes.stops.size) }
