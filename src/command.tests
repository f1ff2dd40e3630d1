expect parse("join Hesper Ann") == :join("hesper", "ann")
expect parse("  SAY  Ease  off, José! ") == :say("Ease  off, José!")
expect parse(" ") is none
expect parse("dance") fails :unknown_command
expect parse("join hesper") fails :usage("join SHIP NAME")
expect parse("say") fails :usage("say MESSAGE")
expect parse("start") == :start(:quay, false)
expect parse("start Dock") == :start(:dock, false)
expect parse("start blind") == :start(:quay, true)
expect parse("start mole Blind") == :start(:mole, true)
expect parse("start {each("sea", "sea blind", "blind mole", "blind blind")}") fails :usage(_)
expect parse("Pull L 3") == :order(:work(:pull, :l, 3))
expect parse("push {each("", "a", "m 1", "a 0", "a 4", "a -1", "a 1 1")}") fails :usage(_)

test "every order reads back as it's shown" (order: Order) {
  expect parse(order.words()) == :order(order)
  expect parse("Change {order.words()}") == :change(order)
}

test "any malformed change is told how to type a change" {
  order = each("", "push", "push z 9", "pull a 4", "pull a 1 1", "rest now", "change rest", "quit")
  expect parse("change {order}") fails :usage("change ORDER")
}

test "any start is either one of the eight, or is told of harbors and of blind games" {
  words = ["", " quay", " mole", " dock", " blind", " sea"]
  line = "start{each(words)}{each(words)}{each(words)}"
  if line.trim_suffix(" blind") is "start" | "start quay" | "start mole" | "start dock" {
    expect parse(line) is some(:start(_, is_blind)) and is_blind == line.ends_with(" blind")
  } else {
    expect parse(line) fails :usage(
      "start quay, start mole or start dock, with blind at the end for a blind game"
    )
  }
}

test "a name can't be long or pass for a message" {
  expect parse("join hesper {"a".repeat(20)}") is some(:join(_, _))
  expect parse("join hesper {each("a".repeat(21), "ann:", "[radio]", "é")}") fails :bad_name
}

test "a line can't carry control characters to another player's terminal" {
  expect parse("say a{each("\r", "\u{1b}[2J", "\u{9b}", "\u{202e}")}b") fails :unprintable
  expect parse([u8(0xff)]) fails :unprintable
}

test "any bytes give a command or a refusal" (line: List<u8>) {
  _ = parse(line) catch _ { none }
}

expect parse("plot") == :plot_own_order
expect parse("show") == :show(all_rest)

expect parse("Plot push e 3,pull f 3 , rest THEN  PUSH D 2")
  == :plot([[:work(:push, :e, 3), :work(:pull, :f, 3), :rest], [:work(:push, :d, 2)]])

test "every plan reads back as it's typed" (plan: Plan) {
  turns = plan.filter(orders => not orders.is_empty())
  comma = each(",", ", ", " , ")
  typed = turns.map(orders => orders.map(order => order.words()).join(comma)).join(" then ")
  expect parse("plot {typed}") == if turns.is_empty() { :plot_own_order } else { :plot(turns) }
  expect parse("show {typed}") is some(:show(shown)) and shown == turns
}

test "any malformed plan is told how to type one" {
  plan = each(
    "then",
    ",",
    "rest,",
    ",rest",
    "rest,,rest",
    "rest rest",
    "then rest",
    "rest then",
    "rest then then rest",
    "rest, then rest",
    "rest,then,rest",
    "restthen rest",
    "push z 9",
    "push a, 1",
    "change rest",
    "rest{" then rest".repeat(6)}",
  )

  verb = each("plot", "show")
  expect parse("{verb} {plan}") fails :usage("{verb} ORDER, ORDER then ORDER, for up to 6 turns")
}
