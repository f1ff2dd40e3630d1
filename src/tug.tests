// A push near the bow on the port side sends both the ship and her bow to starboard.
expect Order.work(:push, :d, 2).effort() == Effort { to_port: -2, swing: -60 }
expect Order.work(:pull, :d, 2).effort() == Effort { to_port: 2, swing: 60 }
expect Order.work(:push, :j, 1).effort() == Effort { to_port: 1, swing: -30 }
expect Order.work(:push, :k, 3).effort() == Effort { ahead: 3, swing: 18 }
expect Order.work(:push, :e, 1).effort() == Effort { ahead: -1, swing: 6 }
expect combined([:rest]) == Effort {}

test "it takes two tugs to slide her without a swing, or to swing her without a slide" {
  expect combined([:work(:push, :a, 1), :work(:push, :c, 3)]) == Effort { to_port: -4 }
  expect combined([:work(:push, :a, 2), :work(:push, :g, 2)]) == Effort { swing: 120 }
}

test "every spot has one across the hull that cancels it" {
  pairs: List<(Spot, Spot)> = [(:a, :j), (:b, :i), (:c, :h), (:d, :g), (:e, :l), (:f, :k)]
  (one, other) = pairs[each(0..6)]
  action = each(Action.all)
  expect combined([:work(action, one, 3), :work(action, other, 3)]) == Effort {}
}
