// A slow, plain sorter, written from README.md and NOTES.md, for console.tests to compare the real
// one with. It imports none of the program, so that one slip can't change both.

pub type Load =
  | setup(bins: Int, capacity: Int)
  | route(Text)
  | stop(Text)
  | letter(Text)
  | flaw(id: Int, kind: Text)

pub type Command = load(Load) | plan | status | letters | reset

// The word after ERR.
pub data Refused { code: Text }

data Stop { route: Text, address: Text }

// Everything is numbered from 1, as a console sees it. `at` is the word that LETTERS gives.
data Piece { id: Int, stop: Int, flaw: Text = "", at: Text = "feeder" }

pub type Model {
  bins: Int = 4,
  capacity: Int = 10,
  routes: List<Text> = [],
  stops: List<Stop> = [],
  pieces: List<Piece> = [],
}

pub fn Model.new() -> Model { Model {} }

fn refuse_if(is_refused: Bool, code: Str) {
  if is_refused { fail Refused { code } }
}

// Returns the lines of the reply.
pub fn Model.respond(edit self, command: Command) -> List<Text> {
  match command {
    :load(load) => [@load(load)]
    :plan => @plan()
    :status => ["OK loading stops {@stops.size} letters {@pieces.size}"]
    :letters => @letters()
    :reset => {
      self = Model.new()
      ["OK reset"]
    }
  }
}

fn Model.load(edit self, load: Load) -> Text {
  match load {
    :setup(bins, capacity) => {
      refuse_if(bins < 2 or capacity < 1, "usage")
      (@bins, @capacity) = (bins, capacity)
      "OK bins {bins} capacity {capacity}"
    }
    :route(name) => {
      refuse_if(@routes.any(other => other.equals_no_case_ascii(name)), "duplicate")
      @routes.push(name)
      "OK route {name}"
    }
    :stop(address) => {
      route = @routes.last() else fail Refused { code: "no-route" }
      refuse_if(@find_stop(address) is not none, "duplicate")
      @stops.push(Stop { route, address })
      "OK {@describe(@stops.size)}"
    }
    :letter(address) => {
      stop = @find_stop(address) else fail Refused { code: "unknown-address" }
      @pieces.push(Piece { id: @pieces.size + 1, stop })
      "OK letter {@pieces.size} {@describe(stop)}"
    }
    :flaw(id, kind) => {
      refuse_if(not @pieces.any(piece => piece.id == id), "no-such-letter")
      @pieces[id - 1].flaw = kind
      "OK letter {id} flaw {kind}"
    }
  }
}

fn Model.find_stop(self, address: Str) -> Int? {
  @stops.find_where(stop => stop.address.equals_no_case_ascii(address)).map(at => at + 1)
}

fn Model.describe(self, stop: Int) -> Text {
  "stop {stop} route {@stops[stop - 1].route} address {@stops[stop - 1].address}"
}

// Each stop's first and second bin. The pairs are handed out in turn, until there are none left.
fn Model.bin_pairs(self) -> List<(Int, Int)> {
  var pairs = List<(Int, Int)>()
  for second in 1..=@bins {
    for first in 1..=@bins { pairs.push((first, second)) }
  }

  refuse_if(pairs.size < @stops.size, "too-many-stops")
  pairs[..@stops.size]
}

fn Model.plan(self) -> List<Text> {
  var lines = List<Text>()
  for at, (first, second) in @bin_pairs() {
    lines.push("first-bin {first} second-bin {second} {@describe(at + 1)}")
  }

  lines + ["OK stops {@stops.size} of {@bins * @bins}"]
}

fn Model.letters(self) -> List<Text> {
  pieces = @pieces.sorted_by(piece => piece.id)
  pieces.map(piece => "letter {piece.id} at {piece.at} {@describe(piece.stop)}")
    + ["OK letters {pieces.size}"]
}
