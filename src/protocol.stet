// Parses a line into a command. README.md lists the commands.
import unicode
import ./mail { Flaw, Percent }
import ./plan { BinCount, Capacity }
import ./refusal { Refusal }
import ./routes { Address, RouteName, plain_apostrophes }

pub type Command = load(Load) | operate(Operation) | recover(Recovery) | ask(Question) | reset

// These are only allowed before the feeder is first started.
pub type Load =
  | route(RouteName)
  | stop(Address)
  | setup(bins: BinCount, capacity: Capacity)
  | letter(Address)
  | mail(count: Size, seed: Int, flawed: Percent)
  | flaw(id: Int, flaw: Flaw)

pub type Operation =
  | start
  | sweep(bin: Size)  // The bin is counted from 0.
  | sweep_all
  | feed(trays: List<Int>)
  | unfeed(trays: List<Int>)
  | clear
  | rerun

// These name rejects by their letter numbers.
pub type Recovery =
  | refeed(ids: List<Int>)
  | key(id: Int, address: Address?)  // The address is none if no stop could have it.
  | file(ids: List<Int>)
  | file_all

pub type Question = plan | status | letters | rejects | result | batch | help

table Verb | usage: Str {
  route    | "ROUTE name (one word, up to 32 bytes)"
  stop     | "STOP address (up to 100 bytes)"
  setup    | "SETUP bins (2 to 100) letters-per-bin (1 to 50000)"
  plan     | "PLAN"
  letter   | "LETTER address"
  mail     | "MAIL count seed [percent-flawed]"
  flaw     | "FLAW letter unreadable|double1|double2|jam1|jam2"
  start    | "START"
  sweep    | "SWEEP [bin]"
  feed     | "FEED tray [tray ...]"
  unfeed   | "UNFEED tray [tray ...]"
  clear    | "CLEAR"
  refeed   | "REFEED letter [letter ...]"
  key      | "KEY letter address"
  file     | "FILE [letter ...]"
  status   | "STATUS"
  letters  | "LETTERS"
  rejects  | "REJECTS"
  result   | "RESULT"
  batch    | "BATCH"
  rerun    | "RERUN"
  reset    | "RESET"
  help     | "HELP"
}

pub fn usages() -> List<Text> { Verb.all.map(verb => copy verb.usage) }

// These come with text that's pasted or saved from an editor, and a trainee can't see them.
fn is_invisible(c: Char) -> Bool {
  c is '\u{ad}' | '\u{200b}' | '\u{200e}' | '\u{200f}' | '\u{2060}' | '\u{feff}'
}

// Bytes that aren't UTF-8 become U+FFFD, so that such a line still has a first word.
fn visible_text(line: [u8]) -> Text {
  var text = ""
  for c in line.utf8_lossy().chars {
    if not is_invisible(c) { text.push_char(c) }
  }

  text
}

pub fn is_blank(line: [u8]) -> Bool {
  line.utf8() is some(text) and text.chars.all(c => c.is_space() or is_invisible(c))
}

// Whether the line's first word is ROUTE, whatever is wrong with the rest.
pub fn is_route(line: [u8]) -> Bool {
  text = visible_text(line)
  unicode.words(text).first() is some(first) and Verb.from_name(first.lower_ascii()) == :route
}

pub fn parse(line: [u8]) -> Command {
  claim if succeeds { (result is :load(:route(_))) == is_route(line) }

  if line.utf8() is none { fail Refusal.encoding }
  text = visible_text(line)
  words = unicode.words(text)
  first = words.first() else fail Refusal.unknown_command
  verb = Verb.from_name(first.lower_ascii()) else fail Refusal.unknown_command
  parse_arguments(verb, words[1..]) else fail Refusal.usage(verb.usage)
}

fn parse_arguments(verb: Verb, arguments: [Str]) -> Command? {
  match (verb, arguments) {
    (:route, [name]) => :load(:route(try RouteName.of(name)))
    (:stop, _) => :load(:stop(try Address.of(arguments.join(" "))))
    (:setup, [bins, capacity]) => :load(
      :setup(try BinCount.of(try parse_number(bins)), try Capacity.of(try parse_number(capacity)))
    )
    (:letter, _) => :load(:letter(try address_to_find(arguments)))
    (:mail, [count, seed]) => :load(try parse_mail(count, seed, "0"))
    (:mail, [count, seed, flawed]) => :load(try parse_mail(count, seed, flawed))
    (:flaw, [id, flaw]) =>
      :load(:flaw(try parse_number(id), try Flaw.from_name(flaw.lower_ascii())))
    (:start, []) => :operate(:start)
    (:sweep, []) => :operate(:sweep_all)
    (:sweep, [bin]) => :operate(:sweep(try Size.of((try parse_number(bin)) - 1)))
    (:feed, [_, ..]) => :operate(:feed(try parse_numbers(arguments)))
    (:unfeed, [_, ..]) => :operate(:unfeed(try parse_numbers(arguments)))
    (:clear, []) => :operate(:clear)
    (:rerun, []) => :operate(:rerun)
    (:refeed, [_, ..]) => :recover(:refeed(try parse_numbers(arguments)))
    (:key, [id, _, ..]) => :recover(:key(try parse_number(id), address_to_find(arguments[1..])))
    (:file, []) => :recover(:file_all)
    (:file, _) => :recover(:file(try parse_numbers(arguments)))
    (:plan, []) => :ask(:plan)
    (:status, []) => :ask(:status)
    (:letters, []) => :ask(:letters)
    (:rejects, []) => :ask(:rejects)
    (:result, []) => :ask(:result)
    (:batch, []) => :ask(:batch)
    (:help, []) => :ask(:help)
    (:reset, []) => :reset
    else => none
  }
}

// A curly apostrophe takes three bytes, which mustn't make an address too long to find its stop.
fn address_to_find(words: [Str]) -> Address? { Address.of(plain_apostrophes(words.join(" "))) }

fn parse_number(word: Str) -> Int? { word.parse_digits(10) }

fn parse_mail(count: Str, seed: Str, flawed: Str) -> Load? {
  :mail(
    try Size.of(try parse_number(count)),
    try parse_number(seed),
    try Percent.of(try parse_number(flawed)),
  )
}

fn parse_numbers(words: [Str]) -> List<Int>? {
  var numbers = List<Int>()
  for word in words { numbers.push(try parse_number(word)) }
  numbers
}
