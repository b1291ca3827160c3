expect parse("  JOIN  Ann ") == :join("ann")
expect parse("join") fails :usage("join NAME")
expect parse("join a\u{1b}[2J") fails :bad_name
expect parse("swim") fails :unknown_command
expect parse("cut left 3") == :order(:cut(:left, 3))

expect parse(
  each("cut bow 1", "cut left 0", "cut left 4", "launch 7", "load 5", "watch 0", "board x")
) fails :usage(_)

expect parse("Enter 6") == :enter(6)
expect parse(each("enter 0", "enter 7", "enter 1 2", "withdraw 3", "heat 1")) fails :usage(_)
expect help().contains("\n{each("enter [1-6]", "withdraw", "heat")} ")

expect parse("Tow") == :order(:tow) and help().contains("\ntow ")

expect parse("left") == :order(:release(:left, 50))
expect parse("right 1") == :order(:release(:right, 1))
expect parse("rear 8000") == :order(:release(:rear, 8_000))
expect parse("rear {each("0", "-5", "1.5", "8001", "99999999999999999999")}") fails :bad_units
expect help().lines().size < 24 and help().lines().all(line => line.size <= 80)

test "any line is a command, or is refused in printable words" (verb: Verb, rest: List<u8>) {
  _ = parse(concat([verb.name, " ", rest])) catch refusal {
    expect refusal.explanation().bytes.all(byte => byte is ' '..='~')
  }
}
