const captains: List<Text> = ["ann", "bob"]

fn scrape(turn: Int, part: Str, speed: Size, damage: Size, order: Order) -> Scrape {
  Scrape { turn, pier: "mole", part, speed, energy: damage * 1_000_000, orders: [:rest, order] }
}

expect account([], captains) == "Not a scratch on her.\n"

test "the account gives each scrape, under the orders of its turn" {
  scrapes = [
    scrape(4, "port bow", 9250, 22, :work(:push, :j, 3)),
    scrape(4, "port quarter", 3000, 2, :work(:push, :j, 3)),
    scrape(9, "port side", 400, 0, :rest),
  ]

  expect account(scrapes, captains) == """
    The harbor master's account, of 3 scrapes:
      Turn 4: ann rest, bob push J 3.
        Her port bow smashed into the mole at 9.2 m/turn: 22% damage.
        Her port quarter struck the mole at 3.0 m/turn: 2% damage.
      Turn 9: ann rest, bob rest.
        Her port side brushed the mole at 0.4 m/turn: only paint.

    """
}
