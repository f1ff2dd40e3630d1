// Rules of a crew that hold whoever comes and goes: the radio, late changes and who sees a plot.
import ./party { CrewSize, Party, Player, Step }
import ./state { has_no_ships }

test "whoever comes and goes, the radio's holder can speak and a game never stalls" (
  steps: List<Step>,
) {
  var party = Party()
  for step in steps.first_items(40) {
    party.act(step)
    var probe = party.probe()
    for player in 0..5 { probe.act(:chart(player)) }
    if not probe.told.any(text => text.contains("=== Turn")) { continue }

    is_holder_here =
      [0, 1, 2, 3, 4].any(player => probe.told[player].contains("p{player} has the radio."))
    for player in 0..5 { probe.act(:say(player)) }
    probe.act(:all_order(:rest))
    for text in probe.told.filter(text => text.contains("=== Turn")) {
      expect text.count("[radio]") == if is_holder_here { 1 } else { 0 }
      expect text.contains("Orders:")
    }
  }

  party.act_out([:all_drop, :wait(10), :join(0), :drop(0)])
  expect has_no_ships(party.state)
}

// After each step, everyone tries to speak.
test "whoever comes and goes, no turn has two speakers" (size: CrewSize, steps: List<Step>) {
  var party = Party(size: size), speakers = Set<Player>()
  for step in [Step.say(0)] + steps.first_items(40) {
    heard = party.hear(step).join("")
    if heard.contains("=== The end ===") or heard.contains("joins the") { return }
    if heard.contains("Orders:") { speakers = Set() }
    for player in 0..5 {
      for speech in [Step.say(player), :show(player)] {
        if party.hear(speech).any(text => text.contains("[radio]")) { speakers.add(player) }
      }
    }

    expect speakers.size <= 1
  }
}

// This draws from Command too, so it covers any way that there is to change an order.
test "whatever would replace my order does nothing if it comes a turn late" (
  size: CrewSize,
  player: Player,
  mine: Order,
  commands: List<Command>,
) {
  me = player % size
  var in_time = Party(size: size)
  in_time.act(:order(me, mine))
  var too_late = copy in_time
  for other in 0..size {
    if other != me { too_late.act(:order(other, :rest)) }
  }

  for command in commands.first_items(20) {
    if not in_time.answers(me, command)[me].starts_with("Sealed:") { continue }
    var after = copy too_late
    after.run(me, command)
    after.read_outboxes()
    for other in 0..5 {
      expect other == me or after.told[other] == too_late.told[other]
    }

    expect after.crew() is some(crew) and crew == too_late.crew()
  }
}

test "a plot changes nothing, and reaches the others only if the radio's holder shows it" (
  size: CrewSize,
  steps: List<Step>,
  plan: Plan,
) {
  var party = Party(size: size)
  party.act_out(steps.first_items(10))
  charts = List.filled_by(5, player => party.answers(player, :chart)[player])
  plot: Command = if plan.is_empty() { :plot_own_order } else { :plot(plan) }  // As it's typed.
  for me in 0..5 {
    plotted = party.answers(me, plot)
    shown = party.answers(me, :show(plan))
    public = if plan.is_empty() { party.answers(me, :plot([[:rest]]))[me] } else { plotted[me] }
    is_shown = plotted[me].starts_with("=== Plot") and charts[me].contains("p{me} has the radio.")
    for player in 0..5 {
      expect player == me or plotted[player] == ""
      if is_shown and charts[player].contains("=== Turn") {
        expect shown[player] == "[radio] p{me} shows a plot.\n{public}"
      } else {
        expect if player == me { shown[me].starts_with("No: ") } else { shown[player] == "" }
      }
    }

    var after = copy party
    after.run(me, plot)
    after.run(me, :show(plan))
    expect after.crew() == party.crew()
  }
}
