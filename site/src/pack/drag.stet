// Dragging, which is another way to pick a thing up and put it down.
import browser
import page { Rect }
import extra/sortable/dragging

import ../art/grocery { GroceryIcon }
import ../art/pose { point }
import ../art/tote { Tote, pieces }
import ../game
import ../rules/bag { columns }
import ../rules/body { spots }
import ../rules/groceries { Item }
import ./hand { Target, Thing }

live gesture = dragging.drag<Thing>(
  on.lift: hand.pick_up(value),
  on.follow: hand.aim_at(target()),
  on.drop: release(),
  on.cancel: hand.empty(),
)

pub live is_lifted = @gesture.is_lifted

pub fn begin(thing: Thing, event: PointerEvent) { @gesture.begin(thing, event.handle) }
pub fn stop() { @gesture.stop() }

fn release() {
  if hand.held is some(thing) and target() is some(place) {
    hand.put(place)
    if hand.held is none { bring_into_sight(landing(thing, place)) }
  }

  // If the place refused the thing, the strip goes on saying why.
  hand.empty_but_keep_complaint()
}

// A selector for where a thing is drawn, once it has been put in a place.
fn landing(thing: Thing, place: Target) -> Text {
  match (thing, place) {
    (:item(_), :column(color, _)) => "#bag-{color.name} .inside"
    (:item(item), _) => "#loose-{item.id}"
    (:bag(color), :hook(_)) => "#hung-{color.name}"
    (:bag(color), _) => "#bag-{color.name} .inside"
  }
}

// A place may be only partly in sight, and a thing can land in the part that isn't.
action bring_into_sight(selector: Text) {
  restart if running

  await next_draw()
  landed = document.query_selector(selector) else return
  landed.scroll_into_view(block: :nearest, inline: :nearest)

  // The browser takes no account of the strip, whose height goes by its text.
  strip = page.rect("footer") else return
  covered = landed.get_bounding_client_rect().bottom - strip.y
  if covered > 0.0 { window.scroll_by(0, covered) }
}

fn target() -> Target? {
  if not is_driveway_in_sight() { return none }
  match try hand.held {
    :item(item) => if is_over(".trunk") { :car } else { column_under(item) }
    :bag(_) => {
      if is_over(".car") { return :car }
      :hook(try spots.first_where(spot => is_over("#hook-{spot.side.name}-{spot.hook.name}")))
    }
  }
}

// Under the pointer it may be hidden by the strip or a toast, or lie outside the window.
fn is_driveway_in_sight() -> Bool {
  uppermost = document.element_from_point(@gesture.pointer.x, @gesture.pointer.y)
  uppermost?.closest(".driveway") is not none
}

fn box_under_pointer(selector: Str) -> Rect? {
  box = try page.rect(selector)
  (x, y) = (@gesture.pointer.x - box.x, @gesture.pointer.y - box.y)
  if 0.0 <= x <= box.width and 0.0 <= y <= box.height { box } else { none }
}

fn is_over(selector: Str) -> Bool { box_under_pointer(selector) is not none }

// The item is held by its middle.
fn column_under(item: Item) -> Target? {
  for bag in game.packing.bags {
    box = box_under_pointer("#bag-{bag.color.name}") else continue
    middle = (@gesture.pointer.x - box.x) / box.width * F64(columns)
    column = (middle - F64(item.kind.width) / 2.0).round().to_int_clamped(0, columns - 1)
    return :column(bag.color, column)
  }

  none
}

// What's being dragged, under the pointer.
pub view Dragged() {
  if @is_lifted and hand.held is some(thing) {
    <div class="dragged" style.left="{@gesture.pointer.x}px" style.top="{@gesture.pointer.y}px">
      match thing {
        :item(item) => <GroceryIcon kind={item.kind}/>
        :bag(color) => {
          <svg class="ink" viewBox="-50 -140 100 280" width="100" aria-hidden="true">
            <Tote
              color={color}
              contents={game.packing.bag(color).map(pieces) else []}
              drop={point(0.0, 50.0)}
              is_tied={game.packing.is_tied(color)}
            />
          </svg>
        }
      }
    </div>
  }
}
