// Words the replies that have several lines. The trainee counts bins and stops from 1.
import ./plan { Plan }
import ./routes { Routes }

pub fn assignments(routes: Routes, plan: Plan) -> Text {
  var reply = ""
  for stop in 0..plan.stops {
    bins = "first-bin {plan.bin(:first, stop) + 1} second-bin {plan.bin(:second, stop) + 1}"
    reply.add("{bins} {routes.describe(stop)}\n")
  }

  reply + "OK stops {plan.stops} of {plan.bins * plan.bins}\n"
}
