// Looks ahead to where a plan would take the ship. It plays a copy of the voyage by the game's own
// rules, and is never given the game, so it can't see a sealed order.
import ./refusal { Refusal }
import ./tug { Order }
import ./voyage { Scrape, Voyage }

pub const turns_ahead = 6

// The orders for each turn, beginning with the current one. All rest once it runs out.
pub type Plan = List<List<Order>> where it.size <= turns_ahead

// One plotted turn. `voyage` is how things would stand at its end.
pub data Leg { orders: List<Order>, voyage: Voyage }

pub type Plot { pub readonly start: Voyage, pub readonly legs: List<Leg> }

pub fn Plot.new(start: Voyage, tugs: Size, plan: Plan) -> Plot fails Refusal {
  if plan.any(orders => orders.size > tugs) { fail Refusal.too_few_tugs(tugs) }
  var voyage = copy start, legs = List<Leg>()
  for at in 0..turns_ahead {
    orders = plan.get(at) else []
    for order in orders {
      if order is :work(_, spot, _) and not voyage.allows(order) {
        fail Refusal.no_water_ahead(spot, voyage.turns_played + 1)
      }
    }

    voyage.play(orders)
    legs.push(Leg { orders, voyage })
    if voyage.outcome() is not none { break }
  }

  Plot { start, legs }
}

// How things would stand after the last plotted turn.
pub fn Plot.end(self) -> read Voyage { @legs[@legs.size - 1].voyage }

// The first scrape in a plot in which all rest.
pub fn lookout(voyage: Voyage) -> Scrape? {
  drift = Plot(voyage, 0, []) catch _ { panic("resting takes no tugs and no water") }
  drift.end().scrapes.get(voyage.scrapes.size)
}
