// Parses a line into a command. README.md lists the commands.
import ./mail { Flaw, Percent }
import ./plan { BinCount, Capacity }
import ./refusal { Refusal }
import ./routes { Address, RouteName }
import ./spelling

pub type Command = load(Load) | operate(Operation) | recover(Recovery) | ask(Question) | reset

// These are only allowed before the feeder is first started.
pub type Load =
  | route(RouteName)
  | stop(Address)
  | setup(bins: BinCount, capacity: Capacity)
  | letter(Address)
  | mail(count: Size, seed: Int, flawed: Percent)
  | flaw(id: Int, flaw: Flaw)

pub type Operation =
  | start
  | sweep(bin: Size)  // The bin is counted from 0.
  | sweep_all
  | feed(trays: List<Int>)
  | unfeed(trays: List<Int>)
  | clear
  | rerun

// These name rejects by their letter numbers.
pub type Recovery =
  | refeed(ids: List<Int>)
  | key(id: Int, address: Address?)  // The address is none if no stop could have it.
  | file(ids: List<Int>)
  | file_all

pub type Question = plan | status | letters | rejects | result | batch | help

table Verb | usage: Str {
  route    | "ROUTE name (one word, up to 32 bytes)"
  stop     | "STOP address (up to 100 bytes)"
  setup    | "SETUP bins (2 to 100) letters-per-bin (1 to 50000)"
  plan     | "PLAN"
  letter   | "LETTER address"
  mail     | "MAIL count seed [percent-flawed]"
  flaw     | "FLAW letter unreadable|double1|double2|jam1|jam2"
  start    | "START"
  sweep    | "SWEEP [bin]"
  feed     | "FEED tray [tray ...]"
  unfeed   | "UNFEED tray [tray ...]"
  clear    | "CLEAR"
  refeed   | "REFEED letter [letter ...]"
  key      | "KEY letter address"
  file     | "FILE [letter ...]"
  status   | "STATUS"
  letters  | "LETTERS"
  rejects  | "REJECTS"
  result   | "RESULT"
  batch    | "BATCH"
  rerun    | "RERUN"
  reset    | "RESET"
  help     | "HELP"
}

pub fn usages() -> List<Text> { Verb.all.map(verb => copy verb.usage) }

// A line from the console, decoded and without its invisible characters.
pub type Line { text: Text, is_utf8: Bool }

// Bytes that aren't UTF-8 become U+FFFD, so that such a line still has a first word.
pub fn Line.new(bytes: [u8]) -> Line {
  claim never panics

  match bytes.utf8() {
    some(text) if spelling.is_blank(text) => Line { text: "", is_utf8: true }  // This saves a copy.
    some(text) => Line { text: spelling.without_invisibles(text), is_utf8: true }
    none => Line { text: spelling.without_invisibles(bytes.utf8_lossy()), is_utf8: false }
  }
}

pub fn Line.is_blank(self) -> Bool { @text.is_empty() }

// Whether the line's first word is ROUTE, whatever is wrong with the rest.
pub fn Line.is_route(self) -> Bool { verb_of(spelling.words(@text)) == :route }

pub fn parse(line: Line) -> Command {
  claim if succeeds { (result is :load(:route(_))) == line.is_route() }

  if not line.is_utf8 { fail Refusal.encoding }
  words = spelling.words(line.text)
  verb = verb_of(words) else fail Refusal.unknown_command
  parse_arguments(verb, words[1..]) else fail Refusal.usage(verb.usage)
}

fn verb_of(words: [Str]) -> Verb? { Verb.from_name((try words.first()).lower_ascii()) }

fn parse_arguments(verb: Verb, arguments: [Str]) -> Command? {
  match (verb, arguments) {
    (:route, [name]) => :load(:route(try RouteName.of(name)))
    (:stop, _) => :load(:stop(try Address.of(arguments.join(" "))))
    (:setup, [bins, capacity]) => :load(
      :setup(try BinCount.of(try parse_number(bins)), try Capacity.of(try parse_number(capacity)))
    )
    (:letter, _) => :load(:letter(try address_to_find(arguments)))
    (:mail, [count, seed]) => :load(try parse_mail(count, seed, "0"))
    (:mail, [count, seed, flawed]) => :load(try parse_mail(count, seed, flawed))
    (:flaw, [id, flaw]) =>
      :load(:flaw(try parse_number(id), try Flaw.from_name(flaw.lower_ascii())))
    (:start, []) => :operate(:start)
    (:sweep, []) => :operate(:sweep_all)
    (:sweep, [bin]) => :operate(:sweep(try Size.of((try parse_number(bin)) - 1)))
    (:feed, [_, ..]) => :operate(:feed(try parse_numbers(arguments)))
    (:unfeed, [_, ..]) => :operate(:unfeed(try parse_numbers(arguments)))
    (:clear, []) => :operate(:clear)
    (:rerun, []) => :operate(:rerun)
    (:refeed, [_, ..]) => :recover(:refeed(try parse_numbers(arguments)))
    (:key, [id, _, ..]) => :recover(:key(try parse_number(id), address_to_find(arguments[1..])))
    (:file, []) => :recover(:file_all)
    (:file, _) => :recover(:file(try parse_numbers(arguments)))
    (:plan, []) => :ask(:plan)
    (:status, []) => :ask(:status)
    (:letters, []) => :ask(:letters)
    (:rejects, []) => :ask(:rejects)
    (:result, []) => :ask(:result)
    (:batch, []) => :ask(:batch)
    (:help, []) => :ask(:help)
    (:reset, []) => :reset
    else => none
  }
}

// A curly apostrophe takes three bytes, which mustn't make an address too long to find its stop.
fn address_to_find(words: [Str]) -> Address? {
  Address.of(spelling.plain_apostrophes(words.join(" ")))
}

fn parse_number(word: Str) -> Int? { word.parse_digits(10) }

fn parse_mail(count: Str, seed: Str, flawed: Str) -> Load? {
  :mail(
    try Size.of(try parse_number(count)),
    try parse_number(seed),
    try Percent.of(try parse_number(flawed)),
  )
}

fn parse_numbers(words: [Str]) -> List<Int>? {
  var numbers = List<Int>()
  for word in words { numbers.push(try parse_number(word)) }
  numbers
}
