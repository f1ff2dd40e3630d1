// Puts what happens aboard into words. `names` has the captains in the order of their seats.
import ./chart
import ./game { Game }
import ./plot { Leg, Plot }
import ./tug { Order }
import ./voyage { Outcome, Scrape, Voyage }

pub const how_to_play_again: Str =
  "Type start to play again, and name a harbor if you like: quay, mole or dock.\n"

pub const new_game_under_way: Str = "That was your last game. A new one is under way.\n"
pub const how_to_go_aboard: Str = "To go aboard again, type: join SHIP NAME\n"

// The last words on a connection that's sent away.
pub const farewell: Str = "Fair winds.\n"
pub const rejoined_elsewhere: Str = "You've rejoined from another connection.\n"
pub const too_far_behind: Str = "You fell too far behind.\n"

pub fn how_to_rejoin(ship: Str, key: Str) -> Text {
  "If you're cut off in a game, connect again and type: rejoin {ship} {key}\n"
}

pub fn joined(name: Str, ship: Str, names: [Text]) -> Text {
  "{name} joins the {ship}. Captains: {names.join(", ")}.\n"
}

pub fn rejoined(name: Str) -> Text { "{name} is back.\n" }
pub fn left(name: Str) -> Text { "{name} has left.\n" }
pub fn said(name: Str, message: Str) -> Text { "[radio] {name}: {message}\n" }
pub fn sealed(order: Order) -> Text { "Sealed: {order.words()}.\n" }
pub fn ready(name: Str) -> Text { "{name} is ready.\n" }

pub fn game_opening(ship: Str, game: Game, names: [Text]) -> Text {
  task = "The {ship} is coming in. Your task: {game.voyage.harbor.task}.\n"
  caution = if game.is_blind { "This game is blind: no plots and no lookout.\n" } else { "" }
  task + caution + turn_opening(game, names)
}

pub fn turn_opening(game: Game, names: [Text]) -> Text {
  awaited = game.awaited_seats().map(seat => names[seat])
  title = "\n=== Turn {game.voyage.turns_played + 1} ===\n"
  prompt = "{names[game.radio]} has the radio. Waiting for {awaited.join(", ")}.\n"
  title + chart.draw(game.voyage) + lookout_line(game) + prompt
}

fn lookout_line(game: Game) -> Text {
  if game.is_blind { return "" }
  scrape = plot.lookout(game.voyage) else return ""
  "Lookout: if all rest, she hits the {scrape.pier} in turn {scrape.turn}.\n"
}

pub fn turn_played(voyage: Voyage, orders: [Order], names: [Text]) -> Text {
  alarms = voyage.latest_scrapes().map(scrape => "Scrape! {describe(scrape)}\n")
  "Orders: {who_did_what(orders, names)}.\n{alarms.join("")}"
}

pub fn plotted(plot: Plot) -> Text {
  turn = plot.start.turns_played + 1
  end = plot.end()
  track = [plot.start.ship.position] + plot.legs.map(leg => leg.voyage.ship.position)
  var text = "=== Plot from turn {turn} ===\n" + plot.legs.map(leg_plotted).join("")
  if end.outcome() is some(outcome) {
    text.add("She'd be {fate(outcome)} in turn {end.turns_played}.\n")
  }

  text + chart.draw(end, track) + "This is only a plot. It's still turn {turn}.\n"
}

pub fn shown(name: Str, plot: Plot) -> Text { "[radio] {name} shows a plot.\n" + plotted(plot) }

fn leg_plotted(leg: Leg) -> Text {
  Leg { orders, voyage } = leg
  work: Text = if orders.is_empty() {
    "rest"
  } else {
    orders.map(order => order.words()).join(", ")
  }

  warnings = voyage.latest_scrapes().map(scrape => "Would scrape: {describe(scrape)}\n")
  "Turn {voyage.turns_played}: {work}. {chart.motion(voyage.ship)}.\n{warnings.join("")}"
}

table fate(outcome: Outcome) -> Str {
  :berthed     => "berthed"
  :holed       => "holed"
  :out_of_tide => "aground"
}

pub fn ending(voyage: Voyage, outcome: Outcome, names: [Text]) -> Text {
  claim has_in_order(result, voyage.scrapes.map(describe))

  turns = voyage.turns_played.with_noun("turn", "turns")
  verdict = match outcome {
    :berthed => "All fast! She's berthed after {turns}, with {voyage.damage()}% damage.\n"
    :holed => "She's holed, and settles on the harbor floor after {turns}.\n"
    :out_of_tide => "The tide has gone, and she's aground after {turns}.\n"
  }

  summary = "\n=== The end ===\n" + chart.draw(voyage) + verdict
  scrapes = account(voyage.scrapes, names)
  proof longer_text_has_them(summary, scrapes, voyage.scrapes.map(describe))
  summary + scrapes
}

fn account(scrapes: [Scrape], names: [Text]) -> Text {
  claim has_in_order(result, scrapes.map(describe))

  if scrapes.is_empty() { return "Not a scratch on her.\n" }
  var text = "The harbor master's account, of {scrapes.size.with_noun("scrape", "scrapes")}:\n"
  lines = scrapes.map(describe)
  for at, scrape in scrapes {
    // Each scrape so far has its line, in order.
    invariant has_in_order(text, lines[..at])

    if at == 0 or scrapes[at - 1].turn != scrape.turn {
      text.add("  Turn {scrape.turn}: {who_did_what(scrape.orders, names)}.\n")
    }

    text.add("    ")
    proof one_more_in_order(text, lines, at, "\n")
    text.add("{lines[at]}\n")
  }

  text
}

fn describe(scrape: Scrape) -> Text {
  (verb, cost) = match scrape.damage() {
    0 => ("brushed", "only paint")
    1..=19 => ("struck", "{scrape.damage()}% damage")
    else => ("smashed into", "{scrape.damage()}% damage")
  }

  "Her {scrape.part} {verb} the {scrape.pier} at {chart.tenths(scrape.speed)} m/turn: {cost}."
}

fn who_did_what(orders: [Order], names: [Text]) -> Text {
  List.filled_by(orders.size, seat => "{names[seat]} {orders[seat].words()}").join(", ")
}

// Each piece has a place of its own in the text, so two scrapes that read alike are both there.
spec fn has_in_order(text: [u8], pieces: [Text]) -> Bool {
  last = pieces.last() else return true
  any at in 0..=text.size {
    appears_at(text, last, at) and has_in_order(text[..at], pieces[..pieces.size - 1])
  }
}

proof fn one_more_in_order(text: [u8], pieces: [Text], at: Size, suffix: [u8]) {
  require at < pieces.size, has_in_order(text, pieces[..at])
  claim has_in_order(text + pieces[at].bytes + suffix, pieces[..at + 1])

  whole = text + pieces[at].bytes + suffix
  prove appears_at(whole, pieces[at], text.size) and whole[..text.size] == text
}

proof fn longer_text_has_them(prefix: [u8], text: [u8], pieces: [Text]) {
  require has_in_order(text, pieces)
  claim has_in_order(prefix + text, pieces)

  last = pieces.last() else return
  rest = pieces[..pieces.size - 1]
  whole = prefix + text
  prove every at in 0..=text.size {
    if appears_at(text, last, at) and has_in_order(text[..at], rest) { has_in_order(whole, pieces) }
  } by {
    longer_text_has_them(prefix, text[..at], rest)
    prove appears_at(whole, last, prefix.size + at)
  }
}
