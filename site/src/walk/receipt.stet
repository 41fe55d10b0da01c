// What has become of the shopping so far.
import ../art/grocery { GroceryIcon }
import ../rules/groceries { Item }
import ../rules/walker { Ending, Fate, items_with }
import ../rules/words

pub view Receipt(title: Str, endings: [Ending], is_final: Bool) {
  live safe = items_with(endings, :delivered)

  <section class="receipt" aria-label="Receipt">
    <h2>{title}</h2>
    <Line
      label={if is_final { "Delivered" } else { "On the way" }}
      fate={:delivered}
      items={@safe}
    />
    <Line label="Crushed" fate={:crushed} items={items_with(endings, :crushed)}/>
    <Line label="Dropped" fate={:dropped} items={items_with(endings, :dropped)}/>
    <div role="status">
      if is_final {
        <p class="stamp" class.perfect={@safe.size == endings.size}>
          "{@safe.size} of {endings.size}. {verdict(@safe.size, endings.size)}"
        </p>
      }
    </div>
  </section>
}

view Line(label: Str, fate: Fate, items: [Item]) {
  <div class="line {fate.name}">
    <h3>"{label} "<span>{items.size}</span></h3>
    <div
      class="things"
      role="img"
      aria-label={if items.is_empty() { "nothing" } else { words.listed(words.tally(items)) }}
    >
      for item in items {
        <span>
          <GroceryIcon
            kind={item.kind}
            mood={if fate == :delivered { :content } else { :crushed }}
          />
        </span>
      }
    </div>
  </div>
}

fn verdict(delivered: Int, bought: Int) -> Str {
  if delivered == bought { return "All in one trip!" }
  if delivered == 0 { return "Takeout it is." }
  if delivered * 4 >= bought * 3 { "Nobody has to know." } else { "Technically one trip." }
}
