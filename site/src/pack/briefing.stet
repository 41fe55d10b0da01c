// What the errand is, and what lies between the car and the kitchen.
import ../rules/errands { Errand }
import ../rules/route { Leg }
import ../saved

pub view Briefing(errand: Errand) {
  <div class="briefing" class.storyless={errand.story() is none}>
    <hgroup>
      <h2>
        {errand.title()} if saved.best(errand) is some(best) {
          <span class="badge">"Best: {best} of {errand.shopping().size}"</span>
        }
      </h2>
      if errand.story() is some(story) { <p>{story}</p> }
    </hgroup>
    <ol class="route" aria-label="The way to the kitchen">
      for index, leg in errand.legs key index {
        <li class.rough={leg.ground.is_rough()}>
          <b>{name(leg)}</b>" "
          <small>
            for place, detail in details(leg) key place {
              if place > 0 { ", " }
              <span>{detail}</span>
            }
          </small>
        </li>
      }
    </ol>
  </div>
}

fn name(leg: Leg) -> Text {
  if leg.ground.is_rough() and leg.steps > 1 {
    "{leg.ground.label} ×{leg.steps}"
  } else {
    leg.ground.label
  }
}

fn details(leg: Leg) -> List<Text> {
  pull = "pull +{leg.ground.swing - 100}%"
  tiring = "tires like {leg.ground.beats} steps"
  match leg.ground {
    :path | :hall => ["{leg.steps} steps"]
    :cobbles | :stairs => [pull]
    :cat => [pull, tiring]
    :door => ["one free hand"]
    :lock => [tiring]
  }
}
