// A puzzle's bands belong to these planets, in this order.
pub table Planet | label: Str | color: Literal {
  azure          | "Azure"    | "#4fc3ff"
  briar          | "Briar"    | "#ff7ab8"
  clover         | "Clover"   | "#62de84"
  dusk           | "Dusk"     | "#b48cff"
  frost          | "Frost"    | "#eef3ff"
  glade          | "Glade"    | "#c9ee4f"
  haven          | "Haven"    | "#2fe0d0"
  jasper         | "Jasper"   | "#ff8f52"
  lilac          | "Lilac"    | "#ee6cf5"
  marl           | "Marl"     | "#d2b48f"
  neve           | "Neve"     | "#7890ff"
}

pub fn planet_of(band: Size) -> Planet { Planet.all[band] }

// Lists these bands' planets in words.
pub fn names_of(bands: [Size]) -> Text {
  names = bands.map(band => planet_of(band).label)
  if names.size <= 2 { return names.join(" and ") }
  "{names[..names.size - 1].join(", ")} and {names[names.size - 1]}"
}

expect names_of([2]) == "Clover" and names_of([2, 3]) == "Clover and Dusk"
expect names_of([0, 2, 3, 10]) == "Azure, Clover, Dusk and Neve"
