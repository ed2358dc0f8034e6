// A slow, plain sorter, written from README.md and NOTES.md, for console.tests to compare the real
// one with. It imports none of the program, so that one slip can't change both.

pub type Load =
  | setup(bins: Int, capacity: Int)
  | route(Text)
  | stop(Text)
  | letter(Text)
  | flaw(id: Int, kind: Text)

pub type Work = start | sweep(Int) | sweep_all | clear | feed(List<Int>) | unfeed(List<Int>) | rerun

pub type Command =
  | load(Load)
  | work(Work)
  | refeed(List<Int>)
  | key(id: Int, address: Text)
  | file(List<Int>)
  | plan
  | status
  | letters
  | rejects
  | result
  | batch
  | reset

// The word after ERR.
pub data Refused { code: Text }

pub data Stop { route: Text, address: Text }

// Everything is numbered from 1, as a console sees it. `at` is the word that LETTERS gives.
pub data Piece {
  id: Int,
  stop: Int,
  flaw: Text = "",
  at: Text = "feeder",
  was_carried_off: Bool = false,
}

pub data Tray { number: Int, bin: Int }
pub data FedTray { tray: Tray, ids: List<Int> }

pub type Model {
  bins: Int = 4,
  capacity: Int = 10,
  pub readonly routes: List<Text> = [],
  pub readonly open_route: Text? = none,
  pub readonly stops: List<Stop> = [],
  pieces: List<Piece> = [],    // In the order that they came to where they are.
  pub readonly pass: Int = 0,  // This is 0 until the first START.
  pub readonly rack: List<Tray> = [],
  pub readonly fed: List<FedTray> = [],
  misplaced: List<Text> = [],
  reruns: Int = 0,
  kept: List<Piece?> = [],  // What a rerun left of the finished mail. These aren't in `pieces`.
}

pub fn Model.new() -> Model { Model {} }

fn refuse_if(is_refused: Bool, code: Str) {
  if is_refused { fail Refused { code } }
}

fn is_apostrophe(c: Char) -> Bool { c is '\'' | '\u{2018}' | '\u{2019}' }

fn is_same(name: Str, other: Str) -> Bool {
  (ours, theirs) = (name.lower_ascii().char_list(), other.lower_ascii().char_list())
  if ours.size != theirs.size { return false }
  for at, c in ours {
    if c != theirs[at] and not (is_apostrophe(c) and is_apostrophe(theirs[at])) { return false }
  }

  true
}

// Returns the lines of the reply.
pub fn Model.respond(edit self, command: Command) -> List<Text> {
  match command {
    :load(load) => [@load(load)]
    :work(work) => @work(work)
    :refeed(ids) => [@refeed(ids)]
    :key(id, address) => [@key(id, address)]
    :file(ids) => @file(ids)
    :plan => @plan()
    :status => @status()
    :letters => @letters()
    :rejects => @list_rejects()
    :result => @places(only_strays: false)
    :batch => @places(only_strays: true)
    :reset => {
      self = Model.new()
      ["OK reset"]
    }
  }
}

fn Model.load(edit self, load: Load) -> Text {
  if load is :route(name) {
    @open_route = none
    refuse_if(name.words().count() != 1, "usage")
  }

  refuse_if(load is :setup(bins, capacity) and (bins < 2 or capacity < 1), "usage")
  refuse_if(@pass > 0, "started")
  match load {
    :setup(bins, capacity) => {
      (@bins, @capacity) = (bins, capacity)
      "OK bins {bins} capacity {capacity}"
    }
    :route(name) => {
      if not @routes.any(other => is_same(other, name)) { @routes.push(name) }
      latest = @routes[@routes.size - 1]
      refuse_if(not is_same(latest, name), "duplicate")
      @open_route = latest
      "OK route {latest}"
    }
    :stop(address) => {
      route = @open_route else fail Refused { code: "no-route" }
      refuse_if(@find_stop(address) is not none, "duplicate")
      @stops.push(Stop { route, address })
      "OK {@describe(@stops.size)}"
    }
    :letter(address) => {
      stop = @find_stop(address) else fail Refused { code: "unknown-address" }
      @pieces.push(Piece { id: @pieces.size + 1, stop })
      "OK letter {@pieces.size} {@describe(stop)}"
    }
    :flaw(id, kind) => {
      refuse_if(not @pieces.any(piece => piece.id == id), "no-such-letter")
      @pieces[id - 1].flaw = kind
      "OK letter {id} flaw {kind}"
    }
  }
}

fn Model.find_stop(self, address: Str) -> Int? {
  @stops.find_where(stop => is_same(stop.address, address)).map(at => at + 1)
}

fn Model.describe(self, stop: Int) -> Text {
  "stop {stop} route {@stops[stop - 1].route} address {@stops[stop - 1].address}"
}

// Each stop's first and second bin. The pairs are handed out in turn, until there are none left.
fn Model.bin_pairs(self) -> List<(Int, Int)> {
  var pairs = List<(Int, Int)>()
  for second in 1..=@bins {
    for first in 1..=@bins { pairs.push((first, second)) }
  }

  refuse_if(pairs.size < @stops.size, "too-many-stops")
  pairs[..@stops.size]
}

fn Model.plan(self) -> List<Text> {
  var lines = List<Text>()
  for at, (first, second) in @bin_pairs() {
    lines.push("first-bin {first} second-bin {second} {@describe(at + 1)}")
  }

  lines + ["OK stops {@stops.size} of {@bins * @bins}"]
}

fn Model.letters(self) -> List<Text> {
  pieces = @all_pieces().sorted_by(piece => piece.id)
  pieces.map(piece => "letter {piece.id} at {piece.at} {@describe(piece.stop)}")
    + ["OK letters {pieces.size}"]
}

// By letter number.
pub fn Model.rejects(self) -> List<Piece> {
  @pieces.filter(piece => piece.at.starts_with("reject-")).sorted_by(piece => piece.id)
}

fn Model.list_rejects(self) -> List<Text> {
  @rejects()
      .map(piece => "letter {piece.id} {piece.at.trim_prefix("reject-")} {@describe(piece.stop)}")
    + ["OK rejects {@count("reject")}"]
}

fn Model.all_pieces(self) -> List<Piece> { @pieces + @kept.filter_map(place => place) }

fn Model.pile(self, at: Str) -> List<Piece> { @pieces.filter(piece => piece.at == at) }

fn Model.move(edit self, pieces: [Piece], to: Str) {
  for piece in pieces {
    @pieces.retain(other => other.id != piece.id)
    @pieces.push(Piece { ..piece, at: to })
  }
}

fn Model.count(self, kind: Str) -> Int { @all_pieces().count(piece => piece.at.starts_with(kind)) }

fn Model.is_clear(self) -> Bool { @count("feeder") + @count("jam") + @count("bin") == 0 }

fn Model.is_finished(self) -> Bool { @pass == 2 and @is_clear() and @count("tray") == 0 }

fn Model.work(edit self, work: Work) -> List<Text> {
  if @pass == 0 {
    refuse_if(work is not :start, "not-started")
    _ = @bin_pairs()
    refuse_if(@pieces.is_empty(), "no-mail")
    @pass = 1
  }

  refuse_if(@is_finished() and work is not :rerun, "finished")
  var lines = List<Text>()
  outcome = match work {
    :start => @start(edit lines)
    :sweep(bin) => @sweep([bin], edit lines)
    :sweep_all => @sweep(List.filled_by(@bins, at => at + 1), edit lines)
    :clear => @clear(edit lines)
    :feed(trays) => @feed(trays, edit lines)
    :unfeed(trays) => @unfeed(trays, edit lines)
    :rerun => @rerun()
  }

  for bin in 1..=@bins {
    if work is :start and @pile("bin-{bin}").size == @capacity { lines.push("full bin {bin}") }
  }

  if @pass == 1 and @is_clear() {
    @pass = 2
    lines.push("second-pass trays {@rack.size}")
  }

  if @is_finished() { lines.push("finished {@verdict()}") }
  lines + ["OK {outcome}"]
}

fn Model.start(edit self, edit lines: List<Text>) -> Text {
  loop {
    feeder = @pile("feeder")
    if @pile("jam") is [stuck] { return "jam letter {stuck.id} feeder {feeder.size}" }
    next = feeder.first() else return "feeder-empty"
    if next.flaw == "unreadable" {
      @reject([next], "unreadable", edit lines)
    } else if next.flaw == "jam{@pass}" {
      @move([next], "jam")
    } else if next.flaw == "double{@pass}" and feeder.size >= 2 {
      @reject([next, Piece { ..feeder[1], was_carried_off: true }], "doubled", edit lines)
    } else {
      (first, second) = @bin_pairs()[next.stop - 1]
      bin = if @pass == 1 { first } else { second }
      if @pile("bin-{bin}").size == @capacity { return "bin-full bin {bin} feeder {feeder.size}" }
      @move([next], "bin-{bin}")
    }
  }
}

fn Model.reject(edit self, pieces: [Piece], reason: Str, edit lines: List<Text>) {
  @move(pieces, "reject-{reason}")
  for piece in pieces { lines.push("rejected letter {piece.id} {reason}") }
}

fn Model.clear(edit self, edit lines: List<Text>) -> Text {
  refuse_if(@count("jam") == 0, "no-jam")
  @reject(@pile("jam"), "jammed", edit lines)
  "cleared"
}

// The rejects with these numbers, each of which has to be in one of these places.
fn Model.named_rejects(self, ids: [Int], places: [Str]) -> List<Piece> {
  var named = List<Piece>()
  for id in ids {
    piece = @rejects().first_where(piece => piece.id == id) else fail Refused { code: "not-reject" }
    refuse_if(named.has(piece), "duplicate")
    refuse_if(not places.has(piece.at), "wrong-kind")
    named.push(piece)
  }

  named
}

fn Model.check_first_pass(self) {
  refuse_if(@pass == 0, "not-started")
  refuse_if(@pass == 2 or @reruns > 0, "too-late")
}

fn Model.send_back(edit self, pieces: [Piece]) -> Text {
  for piece in pieces {
    flaw: Text = if piece.was_carried_off { piece.flaw } else { "" }
    @move([Piece { id: piece.id, stop: piece.stop, flaw }], "feeder")
  }

  "OK feeder {@count("feeder")}"
}

fn Model.refeed(edit self, ids: [Int]) -> Text {
  @check_first_pass()
  @send_back(@named_rejects(ids, ["reject-doubled", "reject-jammed"]))
}

fn Model.key(edit self, id: Int, address: Str) -> Text {
  @check_first_pass()
  named = @named_rejects([id], ["reject-unreadable"])
  refuse_if(@find_stop(address) != named[0].stop, "wrong-address")
  @send_back(named)
}

fn Model.sweep(edit self, bins: [Int], edit lines: List<Text>) -> Text {
  refuse_if(bins.any(bin => bin > @bins), "no-such-bin")
  used = bins.filter(bin => not @pile("bin-{bin}").is_empty())
  refuse_if(used.is_empty(), "empty-bin")
  for bin in used {
    if @pass == 1 {
      tray = Tray { number: @rack.size + 1, bin }
      @rack.push(tray)
      @move(@pile("bin-{bin}"), "tray-{tray.number}")
      lines.push(@tray_line(tray))
    } else {
      @move(@pile("bin-{bin}"), "shelf")
      lines.push("shelf bin {bin} letters {@shelf(bin).size}")
    }
  }

  "swept {used.size}"
}

fn Model.tray_line(self, tray: Tray) -> Text {
  "tray {tray.number} bin {tray.bin} letters {@pile("tray-{tray.number}").size}"
}

fn Model.shelf(self, bin: Int) -> List<Piece> {
  pairs = @bin_pairs()
  @pile("shelf").filter(piece => pairs[piece.stop - 1].1 == bin)
}

fn Model.feed(edit self, numbers: [Int], edit lines: List<Text>) -> Text {
  refuse_if(@pass == 1, "first-pass")
  var trays = List<Tray>()
  for number in numbers {
    tray = @rack.first_where(tray => tray.number == number)
      else fail Refused { code: "no-such-tray" }
    refuse_if(trays.has(tray), "duplicate")
    trays.push(tray)
  }

  for tray in trays {
    due = @rack.sorted_by(other => (other.bin, other.number))[0]
    if due.bin != tray.bin {
      report = "misplaced tray {tray.number} ahead-of {due.number}"
      @misplaced.push(report)
      lines.push(report)
    }

    @rack.retain(other => other != tray)
    @fed.push(FedTray { tray, ids: @pile("tray-{tray.number}").map(piece => piece.id) })
    @move(@pile("tray-{tray.number}"), "feeder")
  }

  "feeder {@count("feeder")}"
}

fn Model.still_on_feeder(self, fed: FedTray) -> List<Piece> {
  @pile("feeder").filter(piece => fed.ids.has(piece.id))
}

fn Model.unfeed(edit self, numbers: [Int], edit lines: List<Text>) -> Text {
  refuse_if(@pass == 1, "first-pass")
  var named = List<FedTray>()
  for number in numbers {
    fed = @fed.first_where(fed => fed.tray.number == number) else fail Refused { code: "not-fed" }
    refuse_if(@still_on_feeder(fed).size < fed.ids.size, "tray-begun")
    refuse_if(named.has(fed), "duplicate")
    named.push(fed)
  }

  for fed in named {
    @move(@still_on_feeder(fed), "tray-{fed.tray.number}")
    @fed.retain(other => other != fed)
    @rack = (@rack + [fed.tray]).sorted_by(tray => tray.number)
    @misplaced.retain(report => not report.starts_with("misplaced tray {fed.tray.number} "))
    lines.push(@tray_line(fed.tray))
  }

  due = @rack.sorted_by(other => (other.bin, other.number))[0]
  for fed in @fed {
    blame = "misplaced tray {fed.tray.number} "
    if fed.tray.bin > due.bin and not @misplaced.any(report => report.starts_with(blame)) {
      @misplaced.push("{blame}ahead-of {due.number}")
      lines.push("{blame}ahead-of {due.number}")
    }
  }

  "feeder {@count("feeder")}"
}

fn Model.finished_mail(self) -> List<Piece> {
  refuse_if(@pass == 0, "not-started")
  refuse_if(not @is_finished(), "unfinished")
  var mail = List<Piece>()
  for bin in 1..=@bins { mail += @shelf(bin) }
  for place, kept in @kept {
    if kept is some(piece) { mail.insert(place, piece) }
  }

  for piece in @pile("shelf-by-hand") {
    last = mail.find_last_where(other => other.stop <= piece.stop)
    mail.insert(last.map(place => place + 1) else 0, piece)
  }

  mail
}

// A stop's places come after one for each letter to an earlier stop.
fn is_stray(mail: [Piece], place: Int) -> Bool {
  stop = mail[place].stop
  place < mail.count(piece => piece.stop < stop) or place >= mail.count(piece => piece.stop <= stop)
}

fn Model.verdict(self) -> Text {
  mail = @finished_mail()
  strays = List.filled_by(mail.size, place => place).count(place => is_stray(mail, place))
  "letters {mail.size} batch {strays}"
}

fn Model.rerun(edit self) -> Text {
  mail = @finished_mail()
  refuse_if(mail.map(piece => piece.stop).is_sorted(), "in-order")
  @pieces.retain(piece => piece.at != "shelf")
  @kept = []
  for place, piece in mail {
    if is_stray(mail, place) {
      @pieces.push(Piece { ..piece, flaw: "", at: "feeder" })
      @kept.push(none)
    } else {
      @kept.push(piece)
    }
  }

  @pass = 1
  @fed = []
  @misplaced = []
  @reruns += 1
  "feeder {@count("feeder")}"
}

fn Model.file(edit self, ids: [Int]) -> List<Text> {
  refuse_if(not @finished_mail().map(piece => piece.stop).is_sorted(), "out-of-order")
  named = if ids.is_empty() {
    @rejects()
  } else {
    @named_rejects(ids, ["reject-unreadable", "reject-doubled", "reject-jammed"])
  }

  refuse_if(named.is_empty(), "no-rejects")
  @move(named, "shelf-by-hand")
  mail = @finished_mail()
  var lines = List<Text>()
  for piece in named {
    place = mail.find_where(other => other.id == piece.id) else panic("the letter wasn't filed")
    lines.push("filed letter {piece.id} place {place + 1}")
  }

  lines + ["OK letters {mail.size} rejects {@count("reject")}"]
}

fn Model.places(self, only_strays: Bool) -> List<Text> {
  mail = @finished_mail()
  var lines = List<Text>()
  for place, piece in mail {
    if only_strays and not is_stray(mail, place) { continue }
    lines.push("place {place + 1} letter {piece.id} {@describe(piece.stop)}")
  }

  lines + ["OK {@verdict()}"]
}

fn Model.status(self) -> List<Text> {
  if @pass == 0 {
    return ["OK loading stops {@stops.size} letters {@pieces.size}"]
  }

  var lines = List<Text>()
  for bin in 1..=@bins {
    held = @pile("bin-{bin}").size
    lines.push("bin {bin} letters {held}{if held == @capacity { " full" } else { "" }}")
  }

  stage = if @is_finished() {
    "finished"
  } else if @pass == 1 {
    "first-pass"
  } else {
    "second-pass"
  }

  totals = "feeder {@count("feeder")} jam {@count("jam")} bins {@count("bin")}"
    + " trays {@count("tray")} shelves {@count("shelf")} rejects {@count("reject")}"
  lines
    + @rack.map(tray => @tray_line(tray))
    + @misplaced
    + ["OK {stage} reruns {@reruns} {totals}"]
}
