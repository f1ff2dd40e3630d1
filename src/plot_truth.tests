// A plot is true: a crew who go on to play its plan are told just what it showed.
import ./harbor { Harbor }
import ./party { CrewSize, Party, Player }
import ./pilot
import ./refusal { Refusal }
import ./tug { Order }

// An order in a plan, and the captain who goes on to give it.
type Job { player: Player, order: Order }

// Keeps each captain's first job, so that a turn has no more orders than tugs.
fn one_each(jobs: [Job], size: CrewSize) -> List<Job> {
  var kept = List<Job>()
  for job in jobs {
    player = job.player % size
    if kept.all(other => other.player != player) { kept.push(Job { ..job, player }) }
  }

  kept
}

fn text_between(text: Str, start: Str, end: Str) -> Text {
  (text.cut_text(start).1 else panic("{start} is missing")).cut_text(end).0
}

// Has the crew play a plan, and writes what its plot should have been from what they're told. That
// leaves out the marks on its chart.
fn Party.play_out(edit self, first_turn: Int, turns: [List<Job>]) -> Text {
  var expected = "=== Plot from turn {first_turn} ===\n", told = ""
  for turn in first_turn..first_turn + 6 {
    jobs = turns.get(turn - first_turn) else []
    from = @told[0].size
    for Job { player, order } in jobs {
      if @hear(:order(player, order))[player] == Refusal.no_water.line() {
        return "No: there'd be no water for a tug at {order.words()[5..6]} in turn {turn}.\n"
      }
    }

    for player in 0..5 {
      if not @told[0][from..].contains("Orders:") { @act(:order(player, :rest)) }
    }

    told = @told[0][from..]
    words = jobs.map(job => job.order.words()).join(", ")
    slide = text_between(told, "Slide  ", " m/turn")
    swing = text_between(told, "Swing  ", "\n").replace(" deg/turn", "")
    expected.add("Turn {turn}: {if jobs.is_empty() { "rest" } else { words }}. ")
    expected.add("Slide {slide}, swing {swing}.\n")
    for scrape in told.lines().filter_map(line => line.strip_prefix("Scrape! ")) {
      expected.add("Would scrape: {scrape}\n")
    }

    if ["berthed", "holed", "aground"].first_where(fate => told.contains("he's {fate}"))
        is some(fate) {
      expected.add("She'd be {fate} in turn {turn}.\n")
      break
    }
  }

  starts = ["#", "Slide ", "Swing ", "Berth ", "Damage ", "No water", "She's in", "She overhangs"]
  for line in told.lines() {
    if starts.any(start => line.starts_with(start)) { expected.add("{line}\n") }
  }

  expected + "This is only a plot. It's still turn {first_turn}.\n"
}

fn expect_plot_is_true(party: Party, turns: [List<Job>]) {
  now = party.answers(0, :chart)[0]
  if not now.contains("=== Turn ") { return }
  plotted = party.answers(0, :plot(turns.map(jobs => jobs.map(job => job.order))))[0]
  var crew = copy party
  expected =
    crew.play_out(text_between(now, "=== Turn ", " ").to_int() else panic("no turn"), turns)
  expect plotted.lines().size == expected.lines().size
  for at, line in expected.lines() {
    drawn = plotted.lines()[at]
    var unmarked = copy drawn.bytes
    if line.starts_with("#") {
      for column, symbol in drawn.bytes {
        if "+123456".has(symbol) and " .o<>^v".has(line[column]) { unmarked[column] = line[column] }
      }
    }

    expect unmarked.utf8_lossy() == line
  }
}

type Age = Int where 0 <= it < 60

test "a crew who play a plot's orders, from any seats, get just what it showed" (
  harbor: Harbor,
  size: CrewSize,
  age: Age,
  plan: List<List<Job>>,
) {
  var party = Party(harbor, size)
  for _ in 0..age { party.act(:all_order(:rest)) }
  expect_plot_is_true(party, plan.first_items(6).map(jobs => one_each(jobs, size)))
}

// Generated plans seldom end a game, or scrape more than once.
test "so do a crew who ram a pier, or who berth her" {
  harbor = each(Harbor.all)
  ram = List.filled_by(3, player => Job { player: 2 - player, order: :work(:push, :k, 3) })
  safe = pilot.plan(harbor)
    .map(orders => List.filled_by(3, player => Job { player, order: orders[player] }))
  turns = each(List.filled(12, ram), safe)
  var party = Party(harbor)
  for at, jobs in turns {
    expect_plot_is_true(party, turns[at..].first_items(6))
    for job in jobs { party.act(:order(job.player, job.order)) }
  }

  expect party.told[0].contains("=== The end ===")
}
