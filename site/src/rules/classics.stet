// The six shopping trips, from easiest to hardest.
import ./groceries { Kind }
import ./errands { Errand }
import ./route { Leg }
import ./way { Bagful }

pub table Classic | title: Str {
  few_things      | "Just a few things"
  peach_season    | "Peach season"
  birthday        | "The birthday"
  walk_up         | "House on the hill"
  far_parking     | "Parked miles away"
  big_shop        | "The big shop"
}

pub table story(classic: Classic) -> Str {
  :few_things   => "You only went in for milk. Now get it all from the car to the kitchen, without going back."
  :peach_season => "Cans, jars and cabbages roll on rough ground, unless they're covered or fenced in."
  :birthday     => "Nothing may touch the top of the cake. The cat is very pleased to see you."
  :walk_up      => "A bag that slips off a shoulder lands on an elbow that was already busy."
  :far_parking  => "Fingers are the strongest hooks you have, for about as long as it takes to say so."
  :big_shop     => "A sensible person would make two trips."
}

table kinds(classic: Classic) -> List<Kind> {
  :few_things   => [:peach, :eggs, :can, :bread, :milk, :peach, :potatoes, :can, :cheese]
  :peach_season => [
    :baguette, :milk, :peach, :peach, :can, :pickles, :cereal, :peach, :can, :bread, :cabbage,
    :peach, :chips, :berries, :can, :peach, :pickles,
  ]
  :birthday     => [
    :pizza, :cake, :soda, :eggs, :chips, :berries, :berries, :pickles, :soda, :chips, :milk,
    :pizza, :baguette, :bananas, :cheese, :peach,
  ]
  :walk_up      => [
    :paper, :cereal, :pizza, :potatoes, :milk, :eggs, :can, :peach, :baguette, :chips, :chips,
    :bread, :bananas, :milk, :cabbage, :can, :berries, :peach, :cereal, :pickles, :cheese,
    :peach,
  ]
  :far_parking  => [
    :melon, :soda, :bananas, :berries, :paper, :milk, :eggs, :can, :potatoes, :chips, :bread,
    :peach, :cheese, :cereal,
  ]
  :big_shop     => [
    :melon, :chips, :pizza, :paper, :milk, :eggs, :peach, :baguette, :bread, :can, :berries,
    :milk, :cereal, :chips, :bread, :peach, :bananas, :pickles, :cheese, :can, :peach,
    :baguette, :cereal, :berries, :peach,
  ]
}

table approach(classic: Classic) -> List<Leg> {
  :few_things   => [Leg(:path, 6), Leg(:stairs, 4)]
  :peach_season => [Leg(:path, 4), Leg(:cobbles, 6), Leg(:path, 2), Leg(:stairs, 4)]
  :birthday     => [Leg(:path, 4), Leg(:cat, 1), Leg(:path, 3), Leg(:cobbles, 4)]
  :walk_up      => [
    Leg(:path, 4), Leg(:stairs, 6), Leg(:path, 2), Leg(:stairs, 6), Leg(:path, 2), Leg(:stairs, 6),
  ]
  :far_parking  => [Leg(:path, 20), Leg(:cobbles, 4)]
  :big_shop     => [Leg(:path, 4), Leg(:stairs, 4), Leg(:path, 2), Leg(:cobbles, 4)]
}

// Nothing slides in these, so it doesn't matter which of two bags on a hook is hung first.
table bagfuls(classic: Classic) -> List<Bagful> {
  :few_things   => [
    Bagful(:right, :elbow, [(:cheese, 0), (:can, 0), (:can, 2), (:bread, 0)]),
    Bagful(:left, :finger, [(:potatoes, 1), (:milk, 2), (:eggs, 0), (:peach, 0), (:peach, 1)]),
  ]
  :peach_season => [
    Bagful(:right, :finger, [
      (:can, 1), (:cereal, 2), (:pickles, 0), (:pickles, 2), (:bread, 0), (:peach, 1),
    ]),
    Bagful(:left, :elbow, [
      (:peach, 1), (:cabbage, 2), (:can, 2), (:peach, 2), (:berries, 0), (:chips, 1),
    ]),
    Bagful(:right, :elbow, [(:milk, 1), (:peach, 1), (:baguette, 0), (:can, 2), (:peach, 2)]),
  ]
  :birthday     => [
    Bagful(:left, :elbow, [(:bananas, 1), (:soda, 0), (:chips, 2), (:berries, 0)]),
    Bagful(:left, :finger, [(:cake, 0), (:soda, 2), (:pizza, 0)]),
    Bagful(:right, :shoulder, [
      (:pickles, 1), (:chips, 2), (:peach, 2), (:berries, 1), (:baguette, 0),
    ]),
    Bagful(:right, :elbow, [(:milk, 0), (:cheese, 1), (:eggs, 1), (:pizza, 0)]),
  ]
  :walk_up      => [
    Bagful(:right, :shoulder, [(:peach, 0), (:cereal, 1), (:chips, 0), (:bananas, 1)]),
    Bagful(:right, :elbow, [(:potatoes, 1), (:cheese, 2), (:baguette, 0), (:bread, 1)]),
    Bagful(:left, :shoulder, [(:cereal, 0), (:paper, 1), (:can, 1), (:berries, 2)]),
    Bagful(:left, :elbow, [(:pickles, 1), (:can, 2), (:milk, 0), (:pizza, 0)]),
    Bagful(:left, :finger, [
      (:eggs, 0), (:peach, 0), (:cabbage, 2), (:chips, 1), (:milk, 2), (:peach, 0),
    ]),
  ]
  :far_parking  => [
    Bagful(:right, :shoulder, [(:milk, 2), (:bread, 0), (:chips, 1), (:peach, 2)]),
    Bagful(:left, :elbow, [(:can, 0), (:potatoes, 1), (:cereal, 0), (:paper, 1)]),
    Bagful(:right, :finger, [(:melon, 0)]),
    Bagful(:right, :elbow, [(:soda, 2), (:cheese, 1), (:bananas, 0), (:eggs, 0), (:berries, 2)]),
  ]
  :big_shop     => [
    Bagful(:right, :shoulder, [
      (:peach, 1), (:peach, 1), (:pickles, 0), (:berries, 0), (:cereal, 2),
    ]),
    Bagful(:left, :shoulder, [(:pizza, 0), (:cereal, 2), (:eggs, 0), (:bread, 0)]),
    Bagful(:left, :elbow, [
      (:cheese, 1), (:berries, 0), (:chips, 0), (:milk, 2), (:peach, 2), (:chips, 1),
    ]),
    Bagful(:left, :finger, [(:baguette, 0), (:melon, 1), (:peach, 2)]),
    Bagful(:left, :elbow, [(:baguette, 0), (:paper, 1), (:bread, 1)]),
    Bagful(:right, :elbow, [(:can, 0), (:can, 2), (:milk, 1), (:bananas, 1)]),
  ]
}

pub fn Classic.errand(self) -> Errand {
  errands.checked(:classic(self), kinds(self), approach(self), bagfuls(self))
    else panic("each of the six has a way home")
}
