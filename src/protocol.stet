// Parses a line into a command. README.md lists the commands.
import ./plan { BinCount, Capacity }
import ./refusal { Refusal }
import ./routes { Address, RouteName }

pub type Command =
  | route(RouteName)
  | stop(Address)
  | setup(bins: BinCount, capacity: Capacity)
  | plan
  | letter(Address)
  | mail(count: Size, seed: Int)

table Verb | usage: Str {
  route    | "ROUTE name (one word, up to 32 bytes)"
  stop     | "STOP address (up to 100 bytes)"
  setup    | "SETUP bins (2 to 100) letters-per-bin (1 to 50000)"
  plan     | "PLAN"
  letter   | "LETTER address"
  mail     | "MAIL count seed"
}

pub fn parse(line: [u8]) -> Command {
  words = (line.utf8() else fail Refusal.unknown_command).words().list()
  first = words.first() else fail Refusal.unknown_command
  verb = Verb.from_name(first.lower_ascii()) else fail Refusal.unknown_command
  parse_arguments(verb, words[1..]) else fail Refusal.usage(verb.usage)
}

fn parse_arguments(verb: Verb, arguments: [Str]) -> Command? {
  match (verb, arguments) {
    (:route, [name]) => :route(try RouteName.of(name))
    (:stop, _) => :stop(try Address.of(arguments.join(" ")))
    (:setup, [bins, capacity]) =>
      :setup(try BinCount.of(try parse_number(bins)), try Capacity.of(try parse_number(capacity)))
    (:plan, []) => :plan
    (:letter, _) => :letter(try Address.of(arguments.join(" ")))
    (:mail, [count, seed]) => :mail(try Size.of(try parse_number(count)), try parse_number(seed))
    else => none
  }
}

fn parse_number(word: Str) -> Int? { word.parse_digits(10) }
