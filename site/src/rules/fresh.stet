// How a fresh errand is named: by a size and a number.

pub table Haul | label: Str | things: (Int, Int) | bags: (Int, Int) {
  small        | "Small"    | (8, 12)            | (2, 3)
  medium       | "Medium"   | (13, 18)           | (4, 4)
  large        | "Large"    | (19, 25)           | (5, 6)
}

pub const last_number = 9999

pub type Number = Int where 1 <= it <= last_number
pub data Fresh { size: Haul = :small, number: Number = 1 }

pub fn Fresh.title(self) -> Text { "{@size.label} errand {@number}" }
pub fn Fresh.name(self) -> Text { "{@size.name}-{@number}" }

pub fn Fresh.next(self) -> Fresh { Fresh { ..self, number: @number % last_number + 1 } }
