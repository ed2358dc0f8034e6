// One trainee's exercise. It carries out each command and words the reply, and never waits.
part proofs/session

import ./account
import ./job { Job, too_many_reruns }
import ./mail { Letter, Mail, in_walking_order }
import ./operations
import ./plan { BinCount, Capacity, Plan }
import ./protocol { Command, Line, Load, Operation, Question, Recovery }
import ./recovery
import ./refusal { Refusal }
import ./reports
import ./routes { Address, Routes, Stop }
import ./sorter { Sorter, gets_through, times_rejected }

pub type Session {
  routes: Routes = Routes.new(),
  mail: Mail = Mail.new(),
  bins: BinCount = 4,
  capacity: Capacity = 10,
  job: Job? = none,  // The first START makes this, and ends the loading.
}
  claim every letter in @mail.letters { letter.stop < @routes.stops.size }

  // Whatever the console sends, the job holds exactly the letters that were loaded.
  claim if @job is some(job) { job.is_sorting(@mail) }

  // It runs on the machine that was set up, whose bins can tell all the stops apart.
  claim if @job is some(job) {
    job.sorter.plan.bins == @bins
      and job.sorter.capacity == @capacity
      and job.sorter.plan.stops == @routes.stops.size
      and @routes.stops.size <= @bins * @bins
  }

pub fn Session.new() -> Session { Session {} }

// Returns the whole reply, whose last line begins with OK, or fails with a Refusal. The claims go
// in the order of an exercise, and each names the rules in NOTES.md that it serves.
pub fn Session.respond(edit self, line: Line) -> Text {
  // A panic would cost the trainee the exercise, and the other claims would say nothing of it.
  claim never panics except [too_many_reruns]

  // Rule 14: a ROUTE while loading leaves the route that it names open, or none if it's refused.
  // That's the only change that any refused line makes.
  claim if line.is_route() and old @job is none {
    if succeeds {
      protocol.parse(line) returns :load(:route(name)) and @routes.has_open(name)
    } else {
      @has_only_closed_route(old self)
    }
  } else if fails {
    identical(self, old self)
  }

  // Rule 14: short of RESET, no other line changes which route is open.
  claim line.is_route() or protocol.parse(line) returns :reset or @keeps_open_route(old self)

  // Rule 14: STOP adds its address to the end of the open route, and no other line adds a stop.
  claim if succeeds and protocol.parse(line) returns :load(:stop(address)) {
    @has_added_stop(old self, address)
  } else {
    @routes.stops.size <= old @routes.stops.size
  }

  // Rule 1: LETTER adds one letter, for the stop that has its address.
  claim if succeeds and protocol.parse(line) returns :load(:letter(address)) {
    @has_added_letter(old self, address)
  }

  // Rule 2: only RESET takes away what was loaded, or changes it once sorting has begun.
  claim if protocol.parse(line) returns command { command is :reset or @keeps_loaded(old self) }

  // Rule 3: sorting begins exactly when there's mail, and the bins can tell the stops apart.
  claim if protocol.parse(line) returns :operate(:start) and old @job is none {
    succeeds == (@mail.letters.size > 0 and @routes.stops.size <= @bins * @bins)
      and succeeds == (@job is not none)
  }

  // Rules 5, 6, 11 and 12: from then on, just what the machine is ready for is accepted and done.
  claim if protocol.parse(line) returns :operate(operation) and old @job is some(earlier) {
    succeeds == operations.is_ready_for(earlier, operation)
      and if succeeds and @job is some(job) { operations.has_carried_out(earlier, job, operation) }
  }

  // Rule 4: the console is told of each tray that FEED or UNFEED leaves out of sequence.
  claim if succeeds and protocol.parse(line) returns command {
    @has_told_reports(old self, command, result.bytes)
  }

  // Rules 8 and 9: just what the rules allow with the rejects is accepted and done.
  claim if protocol.parse(line) returns :recover(action) {
    succeeds == (old @job is some(earlier) and recovery.is_allowed(earlier, old @routes, action))
      and if succeeds and old @job is some(earlier) and @job is some(job) {
        recovery.has_carried_out(earlier, job, action)
      }
  }

  // Rules 7 and 10: no other command takes a letter from the rejects, cures one or files one.
  claim if protocol.parse(line) returns command {
    command is :recover(_) or @keeps_rejects(old self)
  }

  // Rule 10: an unreadable letter is only cured by a KEY that names it.
  claim every id: Size {
    if @has_made_readable(old self, id) {
      protocol.parse(line) returns :recover(:key(keyed, _)) and keyed == id
    }
  }

  // Rules 1, 2 and 8: RESULT is worded from the mail that finished_mail's claims describe.
  claim if succeeds and protocol.parse(line) returns :ask(:result) {
    result == reports.result(@routes, @finished_mail())
  }

  @carry_out(protocol.parse(line)) catch refusal {
    // The stops that were sent behind a ROUTE aren't meant for the route before it.
    if @job is none and line.is_route() { @routes.close() }
    fail refusal
  }
}

fn Session.carry_out(edit self, command: Command) -> Text {
  match command {
    :load(load) => @load(load)
    :operate(operation) => @operate(operation)
    :recover(action) => @recover(action)
    :ask(question) => @answer(question)
    :reset => {
      self = Session.new()
      "OK reset\n"
    }
  }
}

fn Session.load(edit self, load: Load) -> Text {
  claim never panics
  claim if fails { identical(self, old self) } else { old @job is none and @job is none }
  claim (old @mail.letters).is_prefix_of(@mail.letters)
  claim (old @routes.stops).is_prefix_of(@routes.stops)
  claim if succeeds {
    match load {
      :route(name) => @routes.has_open(name) and @routes.stops == old @routes.stops
      :stop(address) => @has_added_stop(old self, address) and @keeps_open_route(old self)
      else => identical(@routes, old @routes)
    }
  }

  claim if succeeds and load is :letter(address) { @has_added_letter(old self, address) }

  if @job is not none { fail Refusal.already_started }

  match load {
    :route(name) => "OK route {@routes.open(name)}\n"
    :stop(address) => {
      @routes.add_stop(address)
      "OK {@routes.describe(@routes.stops.size - 1)}\n"
    }
    :setup(bins, capacity) => {
      @bins = bins
      @capacity = capacity
      "OK bins {bins} capacity {capacity}\n"
    }
    :letter(address) => {
      stop = @routes.find_stop(address) else fail Refusal.unknown_address
      @mail.add(stop)
      "OK letter {@mail.letters.size} {@routes.describe(stop)}\n"
    }
    :mail(count, seed, flawed) => {
      @mail.make_up(count, @routes.stops.size, seed, flawed)
      "OK letters {@mail.letters.size}\n"
    }
    :flaw(id, flaw) => {
      @mail.set_flaw(id, flaw)
      "OK letter {id} flaw {flaw.name}\n"
    }
  }
}

fn Session.operate(edit self, operation: Operation) -> Text {
  if @job is none and operation is :start {
    plan = @plan()
    if @mail.letters.is_empty() { fail Refusal.no_mail }
    @job = Job(Sorter(plan, @capacity, @mail.letters, @mail.flaws))
  }

  edit job = @job else fail Refusal.not_started
  operations.run(edit job, operation)
}

fn Session.recover(edit self, action: Recovery) -> Text {
  edit job = @job else fail Refusal.not_started
  recovery.run(edit job, @routes, action)
}

fn Session.answer(self, question: Question) -> Text {
  match question {
    :plan => reports.assignments(@routes, @plan())
    :status => {
      job = @job else return "OK loading stops {@routes.stops.size} letters {@mail.letters.size}\n"
      reports.status(job)
    }
    :letters => reports.letters(@routes, match @job {
      some(job) => account.find_letters(job)
      none => account.all_at(@mail.letters, :feeder)
    })
    :rejects => reports.rejects(@routes, if @job is some(job) { job.sorter.rejects } else { [] })
    :result => reports.result(@routes, @finished_mail())
    :batch => reports.batch_to_rerun(@routes, @finished_mail())
    :help => protocol.usages().map(usage => "usage {usage}\n").join("") + "OK\n"
  }
}

fn Session.plan(self) -> Plan { Plan(@bins, @routes.stops.size) }

fn Session.finished_mail(self) -> List<Letter> {
  claim succeeds == (@job is some(job) and job.sorter.is_finished())

  // If this run had no misplaced tray, the routes come out one after another, each in its order.
  claim if succeeds and @job is some(job) and job.sorter.misplaced.size == 0 {
    in_walking_order(result) and every j in 0..result.size {
      every i in 0..j {
        @routes.stops[result[i].stop].route <= @routes.stops[result[j].stop].route
      }
    }
  }

  // Each letter that was loaded is here once or is rejected once, and never both.
  claim if succeeds and @job is some(job) {
    every letter in @mail.letters {
      result.count_of(letter) + times_rejected(job.sorter.rejects, letter) == 1
    }
  }

  // Filing leaves the mail in order, and once no reject is left it has every letter, once.
  claim if succeeds and @job is some(job) and job.sorter.filed.size > 0 { in_walking_order(result) }
  claim if succeeds and @job is some(job) and job.sorter.rejects.size == 0 {
    every letter in @mail.letters { result.count_of(letter) == 1 }
  }

  // No carrier gets a letter that wasn't loaded. One that's still unreadable or jams was filed.
  claim if succeeds and @job is some(job) {
    every letter in result {
      @mail.letters.has(letter)
        and (gets_through(@mail.flaws, job.sorter.cured, :second, letter)
          or job.sorter.filed.has(letter))
    }
  }

  (@job else fail Refusal.not_started).finished_mail()
}
