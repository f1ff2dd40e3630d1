// Looks ahead to where a plan would take the ship. It plays a copy of the voyage by the game's own
// rules, and is never given the game, so it knows no orders but the plan's.
import ./refusal { Refusal }
import ./tug { Order }
import ./voyage { Scrape, Voyage }

pub const turns_ahead = 6

// The orders for each turn, beginning with the current one. All rest once it runs out.
pub type Plan = List<List<Order>> where it.size <= turns_ahead

pub const all_rest: Plan = []

// One plotted turn. `voyage` is how things would stand at its end.
pub data Leg { orders: List<Order>, voyage: Voyage }

pub type Plot { pub readonly start: Voyage, pub readonly legs: List<Leg> }

pub fn Plot.new(start: Voyage, tugs: Size, plan: Plan) -> Plot fails Refusal {
  claim if succeeds { result.is_true_to(start, plan) }
  claim if plan.any(orders => orders.size > tugs) { fails :too_few_tugs(tugs) }
  claim if plan.is_empty() { succeeds }
  claim if plan is [[order]] and tugs >= 1 and start.allows(order) { succeeds }

  if plan.any(orders => orders.size > tugs) { fail Refusal.too_few_tugs(tugs) }
  var voyage = copy start, legs = List<Leg>()
  for at in 0..turns_ahead {
    invariant legs.size == at and follow_plan(start, plan, legs)
    invariant voyage == (legs.last()?.voyage else start)
    invariant every leg in legs { leg.voyage.outcome() is none }

    orders = plan.get(at) else []
    for order in orders {
      if order is :work(_, spot, _) and not voyage.allows(order) {
        fail Refusal.no_water_ahead(spot, voyage.turns_played + 1)
      }
    }

    voyage.play(orders)
    legs.push(Leg { orders, voyage })
    if voyage.outcome() is not none { break }
  }

  Plot { start, legs }
}

// It follows the plan for six turns, or up to the one that would end the game.
pub spec fn Plot.is_true_to(self, start: Voyage, plan: [List<Order>]) -> Bool {
  @start == start
    and 1 <= @legs.size <= 6
    and follow_plan(start, plan, @legs)
    and (every at in 0..@legs.size - 1 { @legs[at].voyage.outcome() is none })
    and (@legs.size == 6 or @legs[@legs.size - 1].voyage.outcome() is not none)
}

// Each leg has the plan's orders, which have water, and ends as the game would after that turn.
spec fn follow_plan(start: Voyage, plan: [List<Order>], legs: [Leg]) -> Bool {
  every at, leg in legs {
    before = if at == 0 { start } else { legs[at - 1].voyage }
    (if at < plan.size { leg.orders == plan[at] } else { leg.orders.is_empty() })
      and (every order in leg.orders { before.allows(order) })
      and leg.voyage == before.after(leg.orders)
  }
}

// How things would stand after the last plotted turn.
pub fn Plot.end(self) -> read Voyage { @legs[@legs.size - 1].voyage }

// The first scrape that a plot of all resting would have.
pub fn lookout(voyage: Voyage) -> Scrape? {
  var drifting = copy voyage
  for _ in 0..turns_ahead {
    drifting.play([])
    if drifting.scrapes.get(voyage.scrapes.size) is some(scrape) { return scrape }
    if drifting.outcome() is not none { break }
  }

  none
}
