// Parses the lines that wardens send to the desk. README.md lists them.
import ./age { Downtime }
import ./endpoint { Endpoint }
import ./inbox { Listing }

const max_downtime_ms = 3653 * 86_400_000

pub data Envelope { to: Endpoint, lifetime_ms: u64 }

pub type Command =
  | post(Envelope, text: List<u8>)
  | upload(Envelope, size: u64)  // The report's bytes follow the line.
  | list(Listing, after: Int)
  | show(number: Int)
  | delete(number: Int)
  | cargo
  | downtime(Downtime)

// The case's name is what the warden is told.
pub type Mistake = command | destination | lifetime | number | time

pub fn parse(line: [u8]) -> Command fails Mistake {
  (verb, rest) = first_word(line)
  match verb.utf8_lossy()[..] {
    "POST" => {
      (envelope, text) = parse_envelope(rest)
      :post(envelope, text)
    }
    "UPLOAD" => {
      (envelope, size) = parse_envelope(rest)
      :upload(envelope, size.to_u64() else fail Mistake.number)
    }
    "INBOX" => :list(:everything, parse_after(rest))
    "NOTICES" => :list(:notices, parse_after(rest))
    "READ" => :show(parse_number(rest))
    "DELETE" => :delete(parse_number(rest))
    "CARGO" if rest.is_empty() => :cargo
    "DOWNTIME" => :downtime(parse_downtime(rest) else fail Mistake.time)
    else => fail Mistake.command
  }
}

fn first_word(line: [u8]) -> ([u8], [u8]) {
  (word, rest) = line.cut(' ')
  (word, rest else [])
}

fn parse_number(word: [u8]) -> Int { word.to_int() else fail Mistake.number }

fn parse_after(word: [u8]) -> Int {
  if word.is_empty() { 0 } else { parse_number(word) }
}

// Also returns the rest of the line.
fn parse_envelope(line: [u8]) -> (Envelope, [u8]) {
  (name, after_name) = first_word(line)
  (lifetime, rest) = first_word(after_name)
  to = parse_destination(name.utf8_lossy())
  (Envelope { to, lifetime_ms: parse_lifetime(lifetime) else fail Mistake.lifetime }, rest)
}

fn parse_destination(name: Str) -> Endpoint {
  if name == "all" { return endpoint.all_huts }
  to = endpoint.parse(name) else fail Mistake.destination
  if to is :nowhere { fail Mistake.destination }
  to
}

table unit_ms(letter: u8) -> u64? {
  's'  => 1000
  'm'  => 60_000
  'h'  => 3_600_000
  'd'  => 86_400_000
  else => none
}

fn parse_lifetime(word: [u8]) -> u64? {
  unit = try unit_ms(try word.last())
  count = try word[..word.size - 1].to_u64()
  if count == 0 { none } else { count.checked_mul(unit) }
}

fn parse_downtime(word: [u8]) -> Downtime? {
  ms = try parse_lifetime(word)
  if ms > max_downtime_ms { none } else { Duration.from_ms(Int(ms)) }
}
