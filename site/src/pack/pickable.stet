import ./drag
import ./hand { Thing }

// A button for something that can be picked up. While a thing is held, Tab skips all of these, and
// so visits only the places to put it.
pub view Pickable(thing: Thing, children: view(), ...button) {
  <button
    type="button"
    class="plain pickable"
    tabindex={if hand.held is none { 0 } else { -1 }}
    aria-pressed={hand.held == thing}
    on.pointerdown={drag.begin(thing, event)}
    on.touchmove={if drag.is_lifted { event.prevent_default() }}
    on.click={hand.click_thing(thing, event)}
    ...
  >
    children()
  </button>
}
