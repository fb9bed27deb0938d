import ../equipment_section { read_equipment }
import ../sections

// The bar is the last gear, and there are two of it.
fn with_bars(plates: Str, limits: Str = "") -> Equipment {
  lines = "[equipment]\nplates: {plates}\nbar: 2 x 20, takes plates, {limits}"
  read_equipment(sections.split(lines)[0].entries, "kg")
}

fn on_a_bar(least: Weight, most: Weight) -> Request {
  Request { need: Need { gear: 1, count: 1 }, least: least.units, most: most.units }
}

fn split_all(equipment: Equipment, first: Request, second: Request) -> (List<Int>, List<Int>)? {
  split(equipment, equipment.whole_stock(), first, second)
}

test "a client does without the heaviest plates, if the other's sleeve leaves no choice" {
  (first, second) = (on_a_bar(40, 40), on_a_bar(50, 50))
  expect split_all(with_bars("2 x 10, 6 x 5", "2 a side"), first, second) == ([0, 4, 1], [2, 2, 1])
  expect split_all(with_bars("2 x 10, 6 x 5", "1 a side"), first, second) is none
  expect split_all(with_bars("2 x 10, 5 x 5"), first, second) is none
}

test "a huge stock is split if that's easy, and given up if there are too many ways to try" {
  equipment = with_bars("10000 x 20, 10000 x 1.002, 10000 x 0.014, 2 x 0.001")
  expect split_all(equipment, on_a_bar(9000, 10_000), on_a_bar(4500, 5000)) is not none

  // Each would need the one pair of 0.001s.
  expect split_all(equipment, on_a_bar(100.002, 100.002), on_a_bar(100.002, 100.002)) is none
  expect split_all(equipment, on_a_bar(5000.002, 5000.002), on_a_bar(5000.002, 5000.002)) is none
}
