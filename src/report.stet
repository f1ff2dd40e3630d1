// Puts what happens in a game into words. `names` has the captains in the order of their seats.
import ./chart
import ./game { Game }
import ./tug { Order }
import ./voyage { Outcome, Voyage }

pub fn turn_opening(game: Game, names: [Text]) -> Text {
  var awaited = List<Text>()
  for seat, name in names {
    if game.is_awaited(seat) { awaited.push(name) }
  }

  title = "\n=== Turn {game.voyage.turns_played + 1} ===\n"
  prompt = "{names[game.radio]} has the radio. Waiting for {awaited.join(", ")}.\n"
  title + chart.draw(game.voyage) + prompt
}

pub fn turn_played(orders: [Order], names: [Text]) -> Text {
  "Orders: {who_did_what(orders, names)}.\n"
}

pub fn ending(voyage: Voyage, outcome: Outcome) -> Text {
  turns = voyage.turns_played.with_noun("turn", "turns")
  verdict = match outcome {
    :berthed => "All fast! She's berthed after {turns}, with {voyage.damage()}% damage."
    :holed => "She's holed, and settles on the harbor floor after {turns}."
    :out_of_tide => "The tide has gone, and she's aground after {turns}."
  }

  "\n=== The end ===\n{chart.draw(voyage)}{verdict}\nType start to play again.\n"
}

fn who_did_what(orders: [Order], names: [Text]) -> Text {
  List.filled_by(orders.size, seat => "{names[seat]} {orders[seat].words()}").join(", ")
}
