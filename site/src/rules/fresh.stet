// How a fresh errand is named: by a size and a number.

pub table Haul | label: Str | things: (Int, Int) | bags: (Int, Int) {
  small        | "Small"    | (8, 12)            | (2, 3)
  medium       | "Medium"   | (13, 18)           | (4, 4)
  large        | "Large"    | (19, 25)           | (5, 6)
}

pub const last_number = 9999

pub type Number = Int where 1 <= it <= last_number
pub data Fresh { size: Haul = :small, number: Number = 1 }

pub fn Fresh.title(self) -> Text { "{@size.label} errand {@number}" }
pub fn Fresh.name(self) -> Text { "{@size.name}-{@number}" }

pub fn Fresh.next(self) -> Fresh { Fresh { ..self, number: @number % last_number + 1 } }

pub fn parse_number(text: Str) -> Number? { Number.of(try text.parse_digits(10)) }

pub fn Fresh.from_name(name: Str) -> Fresh? {
  (size, number) = name.cut('-')
  Fresh { size: try Haul.from_name(size), number: try parse_number(try number) }
}

expect ["1", "0042", "9999"].filter_map(parse_number) == [1, 42, 9999]

expect ["0", "10000", "2.5", "abc", "", "-1", "1e3", "4 2", "9".repeat(30)].all(
  text => parse_number(text) is none
)

expect ["small", "small-", "-1", "huge-1", "small-0", "small-1-1"].all(
  name => Fresh.from_name(name) is none
)

test "an errand is found again by its name" (fresh: Fresh) {
  expect Fresh.from_name(fresh.name()) == fresh
}
