// The terms for saying what a line has done to a session, in the order that respond uses them.
part of session

spec fn Session.has_only_closed_route(self, earlier: Session) -> Bool {
  @routes.open_route() is none
    and identical(self, Session { ..earlier, routes: earlier.routes.closed() })
}

spec fn Session.keeps_open_route(self, earlier: Session) -> Bool {
  @routes.open_route() == earlier.routes.open_route() and @routes.names == earlier.routes.names
}

spec fn Session.has_added_stop(self, earlier: Session, address: Address) -> Bool {
  earlier.routes.open_route() is some(route)
    and @routes.stops == earlier.routes.stops + [Stop { route, address }]
}

spec fn Session.has_added_letter(self, earlier: Session, address: Address) -> Bool {
  @mail.letters.last() is some(letter)
    and @mail.letters == earlier.mail.letters + [letter]
    and @routes.stops[letter.stop].has_address(address)
}

// Whether nothing that was loaded has gone, or has changed since sorting began.
spec fn Session.keeps_loaded(self, earlier: Session) -> Bool {
  earlier.mail.letters.is_prefix_of(@mail.letters)
    and earlier.routes.stops.is_prefix_of(@routes.stops)
    and if earlier.job is not none {
      @job is not none and identical(@mail, earlier.mail) and identical(@routes, earlier.routes)
    }
}

// Whether the reply has a line for each new report, if the command is one that can make any.
spec fn Session.has_told_reports(self, earlier: Session, command: Command, reply: [u8]) -> Bool {
  match (command, earlier.job, @job) {
    (:operate(:feed(_)), some(before), some(job)) =>
      operations.new_report_lines(before, job, []).is_prefix_of(reply)
    (:operate(:unfeed(trays)), some(before), some(job)) =>
      reply.contains(operations.new_report_lines(before, job, trays))
    else => command is not :operate(:feed(_) | :unfeed(_))
  }
}

// Whether no letter has been taken from the rejects, cured or filed.
spec fn Session.keeps_rejects(self, earlier: Session) -> Bool {
  job = @job else return true
  match earlier.job {
    some(before) => before.sorter.rejects.is_prefix_of(job.sorter.rejects)
      and identical(job.sorter.cured, before.sorter.cured)
      and job.sorter.filed == before.sorter.filed
    none => job.sorter.cured.size == 0 and job.sorter.filed.size == 0
  }
}

spec fn Session.has_made_readable(self, earlier: Session, id: Size) -> Bool {
  @mail.flaws.get(id) is some(:unreadable)
    and earlier.job is some(before)
    and not before.sorter.cured.has(id)
    and @job is some(job)
    and job.sorter.cured.has(id)
}
