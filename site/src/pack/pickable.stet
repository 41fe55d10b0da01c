import ./hand { Thing }

// A button for something that can be picked up.
pub view Pickable(thing: Thing, children: view(), ...button) {
  <button
    type="button"
    class="plain pickable"
    aria-pressed={hand.held == thing}
    on.click={hand.click_thing(thing, event)}
    ...
  >
    children()
  </button>
}
