import ./harbor { Harbor }
import ./pilot
import ./tug { Spot }
import ./voyage { adrift }

const brake: List<Order> = [:work(:push, :e, 1), :work(:push, :f, 1)]

test "a plot has six turns, and all rest once the plan runs out" {
  plot = Plot(adrift(:quay, 2), 3, [brake, [:rest]])
  expect plot.legs.map(leg => leg.voyage.turns_played) == [3, 4, 5, 6, 7, 8]
  expect plot.legs.map(leg => leg.orders) == [brake, [:rest], [], [], [], []]
  expect Plot(Voyage(:quay), 3, all_rest).end() == adrift(:quay, 6)
}

test "a plot stops where the tide would run out" {
  plot = Plot(adrift(:quay, 57), 3, all_rest)
  expect plot.legs.size == 3 and plot.end().outcome() == :out_of_tide
}

test "a plot stops where she'd be berthed" {
  harbor = each(Harbor.all)
  turns = pilot.plan(harbor)
  var voyage = Voyage(harbor)
  for orders in turns[..turns.size - 2] { voyage.play(orders) }
  plot = Plot(voyage, 3, turns.last_items(2) + [brake])
  expect plot.legs.size == 2 and plot.end().outcome() == :berthed
}

test "turns after she'd be holed need no water, but still need tugs" {
  ram: List<Order> = [:work(:push, :k, 3), :work(:push, :l, 3), :work(:push, :h, 3)]
  dry = Order.work(:push, :d, 1)
  plot = Plot(Voyage(:mole), 3, [ram, ram, [:rest], [dry]])
  expect plot.legs.size == 3 and plot.end().outcome() == :holed
  expect not plot.end().allows(dry)
  expect Plot(Voyage(:mole), 3, [ram, ram, [:rest], ram + [dry]]) fails :too_few_tugs(3)
}

test "an order needs water where she'd be as its turn begins, and the first without is named" {
  voyage = adrift(:quay, 19)
  expect Plot(voyage, 3, [[:rest], [:rest], brake]) succeeds
  expect Plot(voyage, 3, [[:rest], [:rest], [:rest], brake, brake]) fails :no_water_ahead(:e, 23)
  expect Plot(adrift(:quay, 23), 3, [brake.reversed()]) fails :no_water_ahead(:f, 24)
}

test "too many orders, counting rests, are refused before water is looked for" {
  tugs = each(3, 4, 5)
  full = List.filled(tugs, Order.rest)
  expect Plot(Voyage(:quay), tugs, [full]) succeeds
  expect Plot(adrift(:quay, 22), tugs, [brake, full + [:rest]]) fails :too_few_tugs(tugs)
}

test "the lookout sees six turns ahead, and doesn't look back" {
  expect lookout(adrift(:quay, 18)) is none
  for turns in 19..=24 { expect lookout(adrift(:quay, turns))?.turn == 25 }
  expect lookout(adrift(:quay, 25)) is none
}

// Gives her one shove, and lets her drift until the end, and beyond it.
test "the lookout names the next scrape, even a brush, unless the game would be over" {
  shoves = Spot.all.flat_map(spot => [Order.work(:push, spot, 1), :work(:push, spot, 3)])
  var brushes = 0, too_late = 0
  for harbor in Harbor.all {
    for shove in shoves {
      var voyages: List<Voyage> = [Voyage(harbor), Voyage(harbor).after([shove])]
      for at in 1..66 { voyages.push(voyages[at].after([])) }
      last = voyages.find_where(voyage => voyage.outcome() is not none) else panic("no end")
      for turn in 1..last {
        next = voyages[turn + 6].scrapes.first_where(scrape => scrape.turn > turn)
        is_too_late = next is some(scrape) and scrape.turn > last
        expect lookout(voyages[turn]) == if is_too_late { none } else { next }
        plotted = Plot(voyages[turn], 3, all_rest).end().scrapes
        expect lookout(voyages[turn]) == plotted.first_where(scrape => scrape.turn > turn)
        if is_too_late { too_late += 1 } else if next?.damage() == 0 { brushes += 1 }
      }
    }
  }

  expect brushes > 0 and too_late > 0
}
