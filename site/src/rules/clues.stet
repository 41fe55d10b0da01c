import ./bag { Color }
import ./groceries { Item }

// Something that happened in one step of a walk, with the bags and items that it's about.
pub data Clue { step: Int, text: Text, bags: List<Color>, items: List<Item> = [] }

// `events` runs backward in time, from a disaster through each thing that led to it. `choice` is
// what the player did at the car to start it all.
pub data Trace { events: List<Clue>, choice: Clue }
