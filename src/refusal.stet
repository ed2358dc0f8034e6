// Why a command was refused. Only a refused ROUTE changes anything: it closes the open route.

pub type Refusal =
  | unknown_command
  | encoding
  | too_long(limit: Int)
  | usage(Text)
  | over_quota(limit: Int, things: Text)
  | no_route
  | duplicate_route
  | duplicate_address
  | too_many_stops(stops: Size, bins: Size)
  | no_stops
  | unknown_address
  | no_such_bin
  | empty_bin
  | first_pass_unfinished
  | no_such_tray(Int)
  | tray_twice_in_feed(Int)
  | not_fed(Int)
  | tray_begun(Int)
  | tray_twice_in_unfeed(Int)
  | no_such_letter(Int)
  | no_jam
  | no_mail
  | not_started
  | already_started
  | unfinished
  | finished
  | in_order
  | too_late
  | not_reject(Int)
  | letter_named_twice(Int)
  | needs_keying(Int)
  | needs_refeeding(Int)
  | wrong_address(Int)
  | out_of_order
  | no_rejects

// The word after ERR is for the console, and the rest is for the trainee.
pub fn Refusal.reply(self) -> Text {
  explanation: Text = match self {
    :unknown_command => "unknown-command HELP lists the commands"
    :encoding => "encoding a line has to be in UTF-8"
    :too_long(limit) => "too-long {explain_line_limit(limit)}"
    :usage(form) => "usage {form}"
    :over_quota(limit, things) => "quota an exercise can have at most {limit} {things}"
    :no_route => "no-route begin a ROUTE first"
    :duplicate_route => "duplicate there's already a route with that name"
    :duplicate_address => "duplicate that address is already a stop"
    :too_many_stops(stops, bins) =>
      "too-many-stops {bins} bins can tell {bins * bins} stops apart, and there are {stops}"
    :no_stops => "no-stops add a STOP first"
    :unknown_address => "unknown-address that address isn't a stop on any route"
    :no_such_bin => "no-such-bin the machine doesn't have that many bins"
    :empty_bin => "empty-bin there's nothing to sweep"
    :first_pass_unfinished => "first-pass run all the mail, clear any jam and sweep every bin first"
    :no_such_tray(number) => "no-such-tray tray {number} isn't on the rack"
    :tray_twice_in_feed(number) => "duplicate tray {number} can only be fed once"
    :not_fed(number) => "not-fed tray {number} hasn't been fed"
    :tray_begun(number) => "tray-begun a letter from tray {number} has already left the feeder"
    :tray_twice_in_unfeed(number) => "duplicate tray {number} can only be named once"
    :no_such_letter(id) => "no-such-letter letter {id} hasn't been loaded"
    :no_jam => "no-jam there's nothing to clear"
    :no_mail => "no-mail load some letters first"
    :not_started => "not-started START the feeder first"
    :already_started => "started sorting has begun, and RESET begins a new exercise"
    :unfinished => "unfinished both passes have to be run and swept first"
    :finished => "finished both passes are over"
    :in_order => "in-order there's nothing to run again"
    :too_late =>
      "too-late a reject would spoil the order after the first pass, so FILE it at the end"
    :not_reject(id) => "not-reject letter {id} isn't among the rejects"
    :letter_named_twice(id) => "duplicate letter {id} can only be named once"
    :needs_keying(id) => "wrong-kind letter {id} is unreadable, so KEY its address"
    :needs_refeeding(id) => "wrong-kind letter {id} wasn't rejected as unreadable, so REFEED it"
    :wrong_address(id) => "wrong-address that isn't the address on letter {id}"
    :out_of_order => "out-of-order RERUN the batch first"
    :no_rejects => "no-rejects there's nothing to file"
  }

  "ERR {explanation}\n"
}

// A client whose first line is too long is also told this, as it's sent away.
pub fn explain_line_limit(limit: Int) -> Text { "a line can have at most {limit} bytes" }
