fn Game.rest_all(edit self) {
  for seat in 0..@seats.size {
    if @is_awaited(seat) { @seal(seat, :rest) }
  }

  expect @play_turn() is not none
}

expect Game(:quay, 2) fails :too_few_captains
expect Game(:quay, 6) fails :crew_full

test "a turn waits for every captain, and takes each one's last order" {
  var game = Game(:quay, 3)
  game.seal(2, :work(:push, :a, 1))
  game.change(2, :work(:pull, :b, 2))
  game.seal(0, :work(:pull, :b, 3))
  expect game.play_turn() is none
  game.seal(1, :rest)
  expect game.play_turn() == [:work(:pull, :b, 3), :rest, :work(:pull, :b, 2)]
  expect game.play_turn() is none
}

test "an order for a spot with no water is refused, and the one before it stands" {
  var game = Game(:mole, 3)
  for _ in 0..5 { game.rest_all() }  // Her port bow drifts close by the end of the mole.
  dry = Order.work(each(:push, :pull), :d, 1)
  expect game.seal(0, dry) fails :no_water
  game.seal(0, :work(:push, :k, 1))
  expect game.change(0, dry) fails :no_water
  expect game.seats[0].sealed == :work(:push, :k, 1)
}

test "the radio goes round" {
  captains = each(3, 4, 5)
  var game = Game(:quay, captains)
  for turn in 0..7 {
    expect game.radio == turn % captains
    game.rest_all()
  }
}

test "a captain who's away isn't waited for, and doesn't get the radio" {
  var game = Game(:quay, 4)
  game.seal(0, :work(:push, :a, 1))
  game.mark(0, :dropped)
  game.mark(2, :dropped)
  expect game.radio == 0
  game.seal(1, :rest)
  game.seal(3, :rest)
  expect game.play_turn() == [:work(:push, :a, 1), :rest, :rest, :rest]
  expect game.radio == 1
  game.rest_all()
  expect game.radio == 3
  game.rest_all()
  expect game.radio == 1
}

test "the next captain has a turn with the radio if its holder leaves just before a turn ends" {
  var game = Game(:quay, 4)
  game.seal(1, :rest)
  game.seal(2, :rest)
  game.mark(0, :dropped)
  if each(true, false) { game.mark(3, :dropped) }
  game.rest_all()
  expect game.radio == 1
  game.rest_all()
  expect game.radio == 2
}

test "a captain who comes back in their own turn still has the radio" {
  var game = Game(:quay, 3)
  game.mark(0, :dropped)
  game.mark(0, :here)
  for holder in [0, 1, 2, 0, 1] {
    expect game.radio == holder
    game.rest_all()
  }
}

test "the first captain back at an empty table has the radio in the next turn" {
  var game = Game(:quay, 3)
  for seat in 0..3 { game.mark(seat, :dropped) }
  first = each(0..3)
  game.mark(first, :here)
  game.rest_all()
  expect game.radio == first
}

type Priority = Int where 0 <= it < 100

test "it doesn't matter who submits first" (harbor: Harbor, turns: List<[(Order, Priority); 5]>) {
  var in_turn = Game(harbor, 5), shuffled = Game(harbor, 5)
  for turn in turns.first_items(12) {
    orders = turn.map(((order, _)) => if in_turn.voyage.allows(order) { order } else { :rest })
    for seat in 0..5 { in_turn.seal(seat, orders[seat]) }
    for seat in [0, 1, 2, 3, 4].sorted_by(seat => turn[seat].1) {
      expect shuffled.play_turn() is none
      shuffled.seal(seat, orders[seat])
    }

    expect in_turn.play_turn() == shuffled.play_turn()
    expect in_turn == shuffled
  }
}
