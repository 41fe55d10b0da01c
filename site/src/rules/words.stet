// Weights and lists, as they're written on the page.
import ./bag { Color }
import ./groceries { Item, Kind }

// Every weight is in kilograms, so that any two can be compared at a glance.
pub fn kilos(grams: Int) -> Text { "{F64((grams + 5) / 10) / 100.0} kg" }

pub fn listed(parts: [Text]) -> Text {
  last = parts.last() else return ""
  if parts.size == 1 { last } else { "{parts[..parts.size - 1].join(", ")} and {last}" }
}

pub fn capitalized(text: Str) -> Text {
  first = text.first_bytes(1)
  first.upper_ascii() + (text.strip_prefix(first) else "")
}

pub fn bags(colors: [Color]) -> Text {
  "the {listed(colors.map(color => Text(color.name)))} {if colors.size == 1 { "bag" } else { "bags" }}"
}

pub fn items(things: [Item]) -> Text { listed(tally(things).map(name => "the {name}")) }

// Names each kind once, with its count if there are several.
pub fn tally(things: [Item]) -> List<Text> {
  things.group_by(item => item.kind).map((kind, same) => counted(kind, same.size))
}

fn counted(kind: Kind, count: Int) -> Text {
  if count == 1 { kind.label } else { "{kind.label} ×{count}" }
}

pub fn facts(kind: Kind) -> Text {
  rolling = if kind.rolls { ", rolls" } else { "" }
  "{capitalized(kind.label)}: {kilos(kind.grams)}, {strength(kind)}{rolling}"
}

fn strength(kind: Kind) -> Text {
  match kind.bears {
    none => "can't be crushed"
    some(0) => "bears nothing at all"
    some(grams) => "bears {kilos(grams)}"
  }
}

expect [0, 150, 2000, 4125].map(kilos) == ["0 kg", "0.15 kg", "2 kg", "4.13 kg"]
expect capitalized(bags([:red, :blue, :green])) == "The red, blue and green bags"
