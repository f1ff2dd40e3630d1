// Reads a player's line as a command. Case only matters in what a player says.
import ./refusal { Refusal }

// The name of a ship or a captain. Others see it, so it mustn't be able to pass for a message.
pub type Name = Text where 1 <= it.size <= 20 and it.bytes.all(is_name_byte)

fn is_name_byte(byte: u8) -> Bool { byte is 'a'..='z' | '0'..='9' | '-' }

pub type Command = join(ship: Name, name: Name) | say(Text) | help | quit

// Returns none for a blank line.
pub fn parse(line: [u8]) -> Command? fails Refusal {
  text = (line.utf8() else fail Refusal.unprintable).trim()
  if text.chars.any(char => char.is_unsafe_to_print()) { fail Refusal.unprintable }

  match text.lower_ascii().words().list() {
    [] => none
    ["join", ship, name] => :join(parse_name(ship), parse_name(name))
    ["join", ..] => fail Refusal.usage("join SHIP NAME")
    ["say"] => fail Refusal.usage("say MESSAGE")
    ["say", ..] => :say(text["say".size..].trim())
    ["help"] => :help
    ["quit"] => :quit
    else => fail Refusal.unknown_command
  }
}

fn parse_name(word: Str) -> Name { Name.of(word) else fail Refusal.bad_name }
