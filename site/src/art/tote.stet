// A see-through shopping bag, with its contents.
import ../rules/bag { Bag, Color, columns, levels_per_row, rows }
import ../rules/groceries { Item }
import ./grocery { Grocery, Mood, cell }
import ./pose { Point, point }

// A bag is drawn this much smaller when it's beside the walker.
pub const carried_scale = 0.66
pub const carried_height = 126.0 * carried_scale

// `corner` is the item's top left, from the middle of the bag's mouth. `squash` scales its height.
pub data Piece { item: Item, corner: Point, squash: F64, mood: Mood, turn: F64 = 0.0 }

pub fn pieces(bag: Bag) -> List<Piece> {
  (pile, loads) = (bag.pile(), bag.loads())
  List.filled_by(pile.size, index => {
    (packed, block) = (bag.contents[index], pile[index])
    corner = point(
      F64(block.left) - F64(columns) / 2.0,
      F64(rows) - F64(block.top) / F64(levels_per_row),
    ) * cell
    if packed.is_crushed() {
      return Piece { item: packed.item, corner, squash: 0.5, mood: :crushed }
    }

    mood: Mood = if packed.item.kind.is_hurt_by(loads[index]) { :worried } else { :content }
    Piece { item: packed.item, corner, squash: 1.0, mood }
  })
}

// The bag alone, drawn from the middle of its mouth.
pub view Cloth() {
  <path class="cloth" d="M-67 0H67L64 114Q64 124 54 124H-54Q-64 124-64 114Z"/>
  <path class="weave" d="M-20 4V120M20 4V120M-61 40H61M-61 80H61"/>
}

// A cord across a bag's mouth, and its bow.
pub view Knot() {
  <g class="knot">
    <path d="M-67-4H67V3H-67Z"/>
    <path d="M0 0L-13 12L-7 14ZM0 0L13 12L7 14ZM0 0C-34-26-36 12 0 0C36 12 34-26 0 0Z"/>
    <circle r="5.5"/>
  </g>
}

// A bag that's drawn from the top of its handle, with its mouth at `drop`.
pub view Tote(
  color: Color,
  contents: [Piece],
  drop: Point,
  ringed: [Item] = [],
  is_tied: Bool = false,
) {
  <g class="tote bag-{color.name}">
    <path
      class="strap thin"
      d="M{(drop + point(-27.0, 0.0)).svg()}Q-12 0 0 0Q12 0 {(drop + point(27.0, 0.0)).svg()}"
    />
    <g transform="translate({drop.svg()}) scale({carried_scale})">
      <Cloth/>
      for piece in contents key piece.item.id {
        <Content piece={piece} is_ringed={ringed.has(piece.item)}/>
      }
      if is_tied { <Knot/> }
    </g>
  </g>
}

view Content(piece: Piece, is_ringed: Bool) {
  live width = F64(piece.item.kind.width) * cell
  live height = F64(piece.item.kind.height) * cell * piece.squash

  <g transform="translate({piece.corner.svg()}) rotate({piece.turn} {@width / 2.0} {@height / 2.0})">
    if is_ringed {
      <rect class="ring" width={@width} height={@height} rx="7"/>
    }
    if piece.mood == :crushed {
      <path
        d="M-3 {@height - 2.0}h{@width + 6.0}M8 {@height}v13M{@width - 12.0} {@height}v7"
        stroke="#e8703a"
        stroke-width="7"
      />
    }
    <g transform="scale(1 {piece.squash})"><Grocery kind={piece.item.kind} mood={piece.mood}/></g>
  </g>
}
