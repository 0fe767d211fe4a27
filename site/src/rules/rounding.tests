// Each digit is a minute of that activity, and a dot is an unknown one.
fn minutes_from(picture: Str) -> List<Doing> {
  picture.bytes.map(digit => Doing { main: if digit == '.' { none } else { Int(digit - '0') } })
}

fn main_of(picture: Str) -> Rank? { round_slot(minutes_from(picture), false).main }

test "a slot goes to whatever holds most of it" {
  expect main_of("1111222222") == 2
  expect main_of("1112222333") == 2
  expect main_of("1112222111") == 1
  expect main_of("1111......") is none
  expect main_of("....111111") == 1
}

test "a tie goes to the one that came first" {
  expect main_of("2222211111") == 2
  expect main_of("1111122222") == 1
  expect main_of(".....11111") is none
}

test "a slot that reaches into a long gap is unknown" {
  expect round_slot(minutes_from("111111111."), true) == Doing {}
}

test "a short call during work is kept as secondary, though work takes the slot" {
  var minutes = minutes_from("5555555555")
  minutes[4] = Doing { main: 1, secondary: [5] }
  expect round_slot(minutes, false) == Doing { main: 5, secondary: [1] }
}

test "what merely came next isn't secondary" {
  expect round_slot(minutes_from("5555555511"), false) == Doing { main: 5 }
}

test "a tally counts the minutes gained and lost apart" {
  var minutes = minutes_from("...1111111" + "1111222222" + ".".repeat(1420))
  minutes[5].secondary = [2]
  slots = List.filled_by(day_slots, slot => round_slot(minutes_of(minutes, slot), false))
  expect tally(minutes, slots, 1) == Tally { exact: 11, gained: 3, lost: 4 }
  expect tally(minutes, slots, 2)
    == Tally { exact: 6, gained: 4, secondary_exact: 1, secondary_rounded: 10 }
  expect tally(minutes, slots, none) == Tally { exact: 1423, lost: 3 }
}
