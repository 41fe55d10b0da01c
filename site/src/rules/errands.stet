// The six shopping trips, from easiest to hardest.
import ./bag { Color }
import ./groceries { Item, Kind }
import ./packing { Packing }
import ./route { Ground, Leg }

pub table Errand | title: Str          | bag_count: Int {
  few_things     | "Just a few things" | 2
  peach_season   | "Peach season"      | 3
  birthday       | "The birthday"      | 4
  walk_up        | "House on the hill" | 5
  far_parking    | "Parked miles away" | 4
  big_shop       | "The big shop"      | 6
}

pub table story(errand: Errand) -> Str {
  :few_things   => "You only went in for milk. Now get it all from the car to the kitchen, without going back."
  :peach_season => "Cans, jars and cabbages roll on rough ground, unless they're covered or fenced in."
  :birthday     => "Nothing may touch the top of the cake. The cat is very pleased to see you."
  :walk_up      => "A bag that slips off a shoulder lands on an elbow that was already busy."
  :far_parking  => "Fingers are the strongest hooks you have, for about as long as it takes to say so."
  :big_shop     => "A sensible person would make two trips."
}

table kinds(errand: Errand) -> List<Kind> {
  :few_things   => [:peach, :eggs, :can, :bread, :milk, :peach, :potatoes, :can, :cheese]
  :peach_season => [
    :baguette, :milk, :peach, :peach, :can, :pickles, :cereal, :peach, :can, :bread, :cabbage,
    :peach, :chips, :berries, :can, :peach, :pickles,
  ]
  :birthday     => [
    :pizza, :cake, :soda, :eggs, :chips, :berries, :berries, :pickles, :soda, :chips, :milk,
    :pizza, :baguette, :bananas, :cheese, :peach,
  ]
  :walk_up      => [
    :paper, :cereal, :pizza, :potatoes, :milk, :eggs, :can, :peach, :baguette, :chips, :chips,
    :bread, :bananas, :milk, :cabbage, :can, :berries, :peach, :cereal, :pickles, :cheese,
    :peach,
  ]
  :far_parking  => [
    :melon, :soda, :bananas, :berries, :paper, :milk, :eggs, :can, :potatoes, :chips, :bread,
    :peach, :cheese, :cereal,
  ]
  :big_shop     => [
    :melon, :chips, :pizza, :paper, :milk, :eggs, :peach, :baguette, :bread, :can, :berries,
    :milk, :cereal, :chips, :bread, :peach, :bananas, :pickles, :cheese, :can, :peach,
    :baguette, :cereal, :berries, :peach,
  ]
}

const way_in: List<(Ground, Size)> = [(:path, 3), (:door, 1), (:lock, 1), (:hall, 7)]

table approach(errand: Errand) -> List<(Ground, Size)> {
  :few_things   => [(:path, 6), (:stairs, 4)]
  :peach_season => [(:path, 4), (:cobbles, 6), (:path, 2), (:stairs, 4)]
  :birthday     => [(:path, 4), (:cat, 1), (:path, 3), (:cobbles, 4)]
  :walk_up      => [(:path, 4), (:stairs, 6), (:path, 2), (:stairs, 6), (:path, 2), (:stairs, 6)]
  :far_parking  => [(:path, 20), (:cobbles, 4)]
  :big_shop     => [(:path, 4), (:stairs, 4), (:path, 2), (:cobbles, 4)]
}

pub fn Errand.shopping(self) -> List<Item> {
  bought = kinds(self)
  List.filled_by(bought.size, id => Item { id, kind: bought[id] })
}

pub fn Errand.legs(self) -> List<Leg> {
  (approach(self) + way_in).map(((ground, steps)) => Leg { ground, steps })
}

pub fn Errand.route(self) -> List<Ground> { route.steps_of(@legs()) }

pub fn Errand.unpacked(self) -> Packing { Packing(@shopping(), Color.all[..@bag_count]) }
