// The groceries. Each is drawn from its top left corner, and fills its cells.
import ../rules/groceries { Kind }

pub const cell = 40.0

pub type Mood = content | worried | crushed

// A grocery in a picture of its own.
pub view GroceryIcon(kind: Kind, mood: Mood = :content) {
  <svg
    class="grocery-icon wide-{kind.width} ink"
    viewBox="0 0 {F64(kind.width) * cell} {F64(kind.height) * cell}"
    aria-hidden="true"
  >
    <Grocery kind={kind} mood={mood}/>
  </svg>
}

// Only what can be crushed has a face.
pub view Grocery(kind: Kind, mood: Mood) {
  match kind {
    :can => {
      <rect x="5" y="2" width="30" height="37" rx="4" fill="#c9d1d9"/>
      <rect x="5" y="9" width="30" height="23" fill="#d9402f"/>
      <circle cx="20" cy="21" r="7" fill="#ffe9b8" stroke="none"/>
      <path d="M17 19q0 5 6 4" stroke="#a8442a" stroke-width="4"/>
    }
    :pickles => {
      <rect x="4" y="8" width="32" height="31" rx="8" fill="#d3e6a0"/>
      <path d="M12 17l1 15M21 16l-1 16M28 18v13" stroke="#5d8a31" stroke-width="6"/>
      <rect x="7" y="2" width="26" height="7" rx="2" fill="#f0b429"/>
    }
    :cabbage => {
      <circle cx="20" cy="20.5" r="18.5" fill="#b5dd82"/>
      <path d="M3 14Q24 14 27 38A18.5 18.5 0 0 1 3 14" fill="#8cc460"/>
      <path d="M19 21Q25 11 35 10M9 22l9 12M13 5q7 2 10 9" stroke="#4f8a3a"/>
    }
    :cheese => {
      <path d="M2 16L27 2Q36 6 38 16V39H2Z" fill="#ffd451"/>
      <path d="M2 16H38"/>
      <path d="M11 25h0M27 31h0M29 22h0M15 34h0" stroke="#e0a21f" stroke-width="6"/>
    }
    :milk => {
      <path d="M4 22L10 8V2H30V8L36 22V79H4Z" fill="#fff"/>
      <path d="M4 52q8-7 16 0t16 0V79H4Z" fill="#5aa9e6"/>
      <path d="M4 22H36M10 8H30"/>
      <path d="M20 28q11 14 0 15q-11-1 0-15" fill="#5aa9e6" stroke="none"/>
    }
    :soda => {
      <path d="M15 8C15 18 4 20 4 32V73q0 6 6 6H30q6 0 6-6V32C36 20 25 18 25 8Z" fill="#6b3a26"/>
      <rect x="4" y="38" width="32" height="22" fill="#e5383b"/>
      <path d="M9 52q6-9 11-3t11-3" stroke="#fff" stroke-width="3"/>
      <rect x="13" y="2" width="14" height="7" rx="2" fill="#e5383b"/>
    }
    :potatoes => {
      <path d="M66 20L78 10V30Z" fill="#c79a5b"/>
      <rect x="2" y="2" width="67" height="37" rx="14" fill="#dcb578"/>
      <path d="M15 15l7-2M19 28h8M35 14l7 2M42 28l7-1M55 15v3" stroke="#96622f" stroke-width="11"/>
      <path d="M69 15V25" stroke="#d9402f" stroke-width="4"/>
    }
    :melon => {
      <circle cx="40" cy="40.5" r="38" fill="#7cc35a"/>
      <path
        d="M40 7V74M31 8Q10 40 31 73M49 8Q70 40 49 73M15 18Q1 40 15 63M65 18Q79 40 65 63"
        stroke="#2f7d3b"
        stroke-width="6"
      />
      <ellipse cx="52" cy="27" rx="7" ry="5" fill="#ffe9b8"/>
    }
    :paper => {
      for x in [2, 40] {
        for y in [2, 41] {
          <rect x={x} y={y} width="38" height="38" rx="15" fill="#fff"/>
          <circle cx={x + 19} cy={y + 19} r="6" fill="#c8a27a"/>
        }
      }
      <rect x="2" y="33" width="76" height="14" rx="3" fill="#b9a5ec"/>
    }
    :baguette => {
      <rect x="7" y="2" width="26" height="117" rx="13" fill="#e3a551"/>
      <path d="M14 27l12-9M14 52l12-9M14 77l12-9M14 102l12-9" stroke="#fbe3b0" stroke-width="5"/>
    }
    :pizza => {
      <rect x="2" y="2" width="116" height="37" rx="3" fill="#fff4dc"/>
      <path d="M2 2H22V39H2Z" fill="#3f9d58"/>
      <path d="M84 10Q97 3 110 10L97 34Z" fill="#ffd451"/>
      <path d="M93 13h0M101 14h0M97 22h0" stroke="#d9402f" stroke-width="5"/>
      <Face x={53} y={19} mood={mood}/>
    }
    :cereal => {
      <rect x="2" y="2" width="36" height="77" rx="2" fill="#54c6c1"/>
      <path d="M10 12H30" stroke="#fff" stroke-width="6"/>
      <path d="M13 55h0M20 52h0M27 55h0" stroke="#ffd451" stroke-width="9"/>
      <path d="M7 57H33Q32 71 20 71T7 57" fill="#fff"/>
      <Face x={20} y={29} mood={mood}/>
    }
    :bananas => {
      <path d="M6 5Q40 15 73 2Q70 24 40 24Z" fill="#f2c230"/>
      <path d="M3 3H9Q36 22 78 12Q70 39 40 39T3 3" fill="#ffe058"/>
      <Face x={41} y={25} mood={mood}/>
    }
    :eggs => {
      for x in [13, 31, 49, 67] { <ellipse cx={x} cy="14" rx="8.5" ry="12" fill="#fff6e8"/> }
      <path d="M2 16H78L74 39H6Z" fill="#b9d3c2"/>
      <Face x={40} y={25} mood={mood}/>
    }
    :bread => {
      <path d="M6 39V20C-4 12 6 2 20 2H60C74 2 84 12 74 20V39Z" fill="#eab875"/>
      <path d="M20 12l5-5M38 12l5-5M56 12l5-5" stroke="#fdebc8" stroke-width="3"/>
      <Face x={40} y={23} mood={mood}/>
    }
    :peach => {
      <path d="M20 8C-3 0-5 38 20 39C45 38 43 0 20 8" fill="#ffab7e"/>
      <path d="M9 27h0M31 27h0" stroke="#ff7d70" stroke-width="7"/>
      <path d="M20 8Q22 0 32 2Q29 10 20 8" fill="#62b04f"/>
      <Face x={20} y={21} mood={mood}/>
    }
    :berries => {
      for x in [10, 30, 20] { <circle cx={x} cy="11" r="8" fill="#e23a5b"/> }
      <path d="M7 9h0M18 8h0M23 11h0M33 9h0" stroke="#ffe9b8"/>
      <path d="M2 16H38L34 39H6Z" fill="#9adbc5"/>
      <Face x={20} y={25} mood={mood}/>
    }
    :chips => {
      <path d="M3 2H37L35 10Q41 40 35 71L37 79H3L5 71Q-1 40 5 10Z" fill="#ff9a3c"/>
      <path d="M5 10H35M5 71H35"/>
      <path d="M9 58Q14 44 31 51Q28 68 9 58" fill="#ffe58a"/>
      <Face x={20} y={28} mood={mood}/>
    }
    :cake => {
      <rect x="6" y="9" width="68" height="28" rx="5" fill="#ffb9d2"/>
      <path
        d="M6 14q0-6 6-6H68q6 0 6 6q-6 7-11 0q-6 7-12 0q-5 5-11 0q-6 5-11 0q-6 7-12 0q-5 7-11 0"
        fill="#fff"
      />
      for x in [20, 40, 60] { <circle cx={x} cy="5" r="3.5" fill="#e23a5b"/> }
      <path d="M2 38H78" stroke-width="3"/>
      <Face x={40} y={24} mood={mood}/>
    }
  }
}

view Face(x: Int, y: Int, mood: Mood) {
  <g class="face-{mood.name}" transform="translate({x} {y})">
    match mood {
      :content => {
        <path d="M-6 0h0M6 0h0" stroke-width="4"/>
        <path d="M-3 5q3 3 6 0"/>
      }
      :worried => {
        for eye in [-6, 6] { <circle cx={eye} r="4.5" fill="#fff" stroke-width="1.5"/> }
        <path d="M-6-1.5h0M6-1.5h0" stroke-width="3.5"/>
        <path d="M-6 9l3-2l3 2l3-2l3 2" stroke-width="1.5"/>
        <path d="M15-10q6 9 0 9t0-9" fill="#8fd3ff" stroke-width="1"/>
      }
      :crushed => <path d="M-10-5l7 9m0-9l-7 9M3-5l7 9m0-9l-7 9M-4 11h8" stroke-width="2.5"/>
    }
  </g>
}
