// What the shop sells. Sizes are in a bag's cells, and `bears` is the most grams that can rest on
// a thing without harm. It's none for a thing that nothing in a bag could crush.
pub table Kind | label: Str     | width: Int | height: Int | grams: Int | bears: Int? | rolls: Bool {
  can          | "can"          | 1          | 1           | 800        | none        | true
  pickles      | "pickles"      | 1          | 1           | 600        | none        | true
  cabbage      | "cabbage"      | 1          | 1           | 900        | none        | true
  cheese       | "cheese"       | 1          | 1           | 250        | none        | false
  milk         | "milk"         | 1          | 2           | 1000       | none        | false
  soda         | "soda"         | 1          | 2           | 1500       | none        | false
  potatoes     | "potatoes"     | 2          | 1           | 2000       | none        | false
  melon        | "watermelon"   | 2          | 2           | 3400       | none        | false
  paper        | "toilet paper" | 2          | 2           | 400        | none        | false
  baguette     | "baguette"     | 1          | 3           | 250        | none        | false
  pizza        | "pizza"        | 3          | 1           | 500        | 1500        | false
  cereal       | "cereal"       | 1          | 2           | 400        | 1000        | false
  bananas      | "bananas"      | 2          | 1           | 600        | 700         | false
  eggs         | "eggs"         | 2          | 1           | 600        | 500         | false
  bread        | "bread"        | 2          | 1           | 400        | 300         | false
  peach        | "peach"        | 1          | 1           | 150        | 200         | false
  berries      | "berries"      | 1          | 1           | 250        | 100         | false
  chips        | "chips"        | 1          | 2           | 100        | 150         | false
  cake         | "cake"         | 2          | 1           | 800        | 0           | false
}

// One thing that was bought. Its id tells it from others of its kind.
pub data Item { key id: Int, kind: Kind }

pub fn Kind.is_hurt_by(self, load: Int) -> Bool { @bears is some(limit) and load > limit }

// Nothing is hurt by having nothing on it.
claim every kind: Kind { not kind.is_hurt_by(0) }

// How it works says that cans, jars and cabbages roll, and nothing else does.
claim every kind: Kind { kind.rolls == (kind is :can | :pickles | :cabbage) }

// Rolling moves a thing by one cell, and looks for room for just one.
claim every kind: Kind { not kind.rolls or (kind.width == 1 and kind.height == 1) }

// Everything takes up room and has weight, so a bag with anything in it is a burden.
claim every kind: Kind { kind.width > 0 and kind.height > 0 and kind.grams > 0 }
