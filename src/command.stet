// Reads a player's line as a command. Case only matters in what a player says.
import ./harbor { Harbor }
import ./plot { Plan, all_rest, turns_ahead }
import ./refusal { Refusal }
import ./tug { Action, Order, Power, Spot }

// The name of a ship or a captain. Others see it, so it mustn't be able to pass for a message.
pub type Name = Text where 1 <= it.size <= 20 and it.bytes.all(is_name_byte)

fn is_name_byte(byte: u8) -> Bool { byte is 'a'..='z' | '0'..='9' | '-' }

pub type Command =
  | join(ship: Name, name: Name)
  | rejoin(ship: Name, key: Text)
  | start(harbor: Harbor, is_blind: Bool)
  | order(Order)
  | change(Order)
  | say(Text)
  | chart
  | plot(Plan)
  | plot_own_order  // A bare `plot`. It's the only command whose answer may show a sealed order.
  | show(Plan)
  | help
  | quit

// Returns none for a blank line.
pub fn parse(line: [u8]) -> Command? fails Refusal {
  text = (line.utf8() else fail Refusal.unprintable).trim()
  if text.chars.any(char => char.is_unsafe_to_print()) { fail Refusal.unprintable }

  lower = text.lower_ascii()
  words = lower.words().list()
  match words {
    [] => none
    ["join", ship, name] => :join(parse_name(ship), parse_name(name))
    ["join", ..] => fail Refusal.usage("join SHIP NAME")
    ["rejoin", ship, key] => :rejoin(parse_name(ship), key)
    ["rejoin", ..] => fail Refusal.usage("rejoin SHIP KEY")
    ["start", ..] => parse_start(words[1..])
    ["change", ..] =>
      :change(parse_order(words[1..]) catch _ { fail Refusal.usage("change ORDER") })
    ["chart"] => :chart
    ["plot"] => :plot_own_order
    ["plot", ..] => :plot(parse_plan("plot", words[1..]))
    ["show"] => :show(all_rest)
    ["show", ..] => :show(parse_plan("show", words[1..]))
    ["say"] => fail Refusal.usage("say MESSAGE")
    ["say", ..] => :say(text["say".size..].trim())
    ["help"] => :help
    ["quit"] => :quit
    else => :order(parse_order(words))
  }
}

fn parse_start(words: [Str]) -> Command {
  is_blind = words is [.., "blind"]
  named = if is_blind { words[..words.size - 1] } else { words }
  if named.is_empty() { return :start(:quay, is_blind) }
  if named is [name] and Harbor.from_name(name) is some(harbor) { return :start(harbor, is_blind) }
  fail Refusal.usage("start quay, start mole or start dock, with blind at the end for a blind game")
}

fn parse_plan(verb: Str, words: [Str]) -> Plan {
  usage = Refusal.usage("{verb} ORDER, ORDER then ORDER, for up to {turns_ahead} turns")
  var turns = List<List<Order>>()
  for turn in words.split_where(word => word == "then") {
    var orders = List<Order>()
    for order in turn.join(" ").split(',') {
      orders.push(parse_order(order.words().list()) catch _ { fail usage })
    }

    turns.push(orders)
  }

  Plan.of(turns) else fail usage
}

fn parse_order(words: [Str]) -> Order {
  match words {
    ["push", ..] => parse_work(:push, words[1..])
    ["pull", ..] => parse_work(:pull, words[1..])
    ["rest"] => :rest
    else => fail Refusal.unknown_command
  }
}

fn parse_work(action: Action, words: [Str]) -> Order {
  if words is [letter, number]
      and Spot.from_name(letter) is some(spot)
      and number.parse_digits(10) is some(digits)
      and Power.of(digits) is some(power) {
    return :work(action, spot, power)
  }

  fail Refusal.usage("{action.name} SPOT POWER, with a spot from A to L and a power from 1 to 3")
}

fn parse_name(word: Str) -> Name { Name.of(word) else fail Refusal.bad_name }
