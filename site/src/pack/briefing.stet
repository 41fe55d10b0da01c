// What the errand is, and what lies between the car and the kitchen.
import ../rules/errands { Errand, story }
import ../rules/route { Leg }
import ../saved

pub view Briefing(errand: Errand) {
  <div class="briefing">
    <hgroup>
      <h2>
        {errand.title} if saved.best(errand) is some(best) {
          <span class="badge">"Best: {best} of {errand.shopping().size}"</span>
        }
      </h2>
      <p>{story(errand)}</p>
    </hgroup>
    <ol class="route" aria-label="The way to the kitchen">
      for index, leg in errand.legs() key index {
        // To the player, the lock is part of the door.
        if leg.ground == :lock { continue }
        <li class.rough={leg.ground.is_rough()}>
          <b>{name(leg)}</b>" "<small>{detail(leg)}</small>
        </li>
      }
    </ol>
  </div>
}

fn name(leg: Leg) -> Text {
  if leg.ground.is_rough() and leg.steps > 1 {
    "{leg.ground.label} ×{leg.steps}"
  } else {
    leg.ground.label
  }
}

fn detail(leg: Leg) -> Text {
  if leg.ground == :door { return "one free hand" }
  if leg.ground.is_rough() { "pull +{leg.ground.swing - 100}%" } else { "{leg.steps} steps" }
}
