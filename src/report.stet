// Puts what happens in a game into words. `names` has the captains in the order of their seats.
import ./chart
import ./game { Game }
import ./tug { Order }
import ./voyage { Outcome, Scrape, Voyage }

pub fn turn_opening(game: Game, names: [Text]) -> Text {
  var awaited = List<Text>()
  for seat, name in names {
    if game.is_awaited(seat) { awaited.push(name) }
  }

  title = "\n=== Turn {game.voyage.turns_played + 1} ===\n"
  prompt = "{names[game.radio]} has the radio. Waiting for {awaited.join(", ")}.\n"
  title + chart.draw(game.voyage) + prompt
}

pub fn turn_played(voyage: Voyage, orders: [Order], names: [Text]) -> Text {
  scrapes = voyage.scrapes.filter(scrape => scrape.turn == voyage.turns_played)
  alarms = scrapes.map(scrape => "Scrape! {describe(scrape)}\n")
  "Orders: {who_did_what(orders, names)}.\n{alarms.join("")}"
}

pub fn ending(voyage: Voyage, outcome: Outcome, names: [Text]) -> Text {
  turns = voyage.turns_played.with_noun("turn", "turns")
  verdict = match outcome {
    :berthed => "All fast! She's berthed after {turns}, with {voyage.damage()}% damage.\n"
    :holed => "She's holed, and settles on the harbor floor after {turns}.\n"
    :out_of_tide => "The tide has gone, and she's aground after {turns}.\n"
  }

  "\n=== The end ===\n"
    + chart.draw(voyage)
    + verdict
    + account(voyage.scrapes, names)
    + "Type start to play again, and name a harbor if you like: quay, mole or dock.\n"
}

fn account(scrapes: [Scrape], names: [Text]) -> Text {
  if scrapes.is_empty() { return "Not a scratch on her.\n" }
  var text = "The harbor master's account, of {scrapes.size.with_noun("scrape", "scrapes")}:\n"
  for turn in scrapes.chunks_by(scrape => scrape.turn) {
    text.add("  Turn {turn[0].turn}: {who_did_what(turn[0].orders, names)}.\n")
    for scrape in turn { text.add("    {describe(scrape)}\n") }
  }

  text
}

fn describe(scrape: Scrape) -> Text {
  (verb, cost) = match scrape.damage() {
    0 => ("brushed", "only paint")
    1..=19 => ("struck", "{scrape.damage()}% damage")
    else => ("smashed into", "{scrape.damage()}% damage")
  }

  "Her {scrape.part} {verb} the {scrape.pier} at {chart.tenths(scrape.speed)} m/turn: {cost}."
}

fn who_did_what(orders: [Order], names: [Text]) -> Text {
  List.filled_by(orders.size, seat => "{names[seat]} {orders[seat].words()}").join(", ")
}
