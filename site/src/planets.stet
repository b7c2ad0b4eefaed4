// A puzzle's bands belong to these planets, in this order.
pub table Planet | label: Str | color: Literal {
  azure          | "Azure"    | "#4fc3ff"
  briar          | "Briar"    | "#ff7ab8"
  clover         | "Clover"   | "#62de84"
  dusk           | "Dusk"     | "#b48cff"
  frost          | "Frost"    | "#eef3ff"
  glade          | "Glade"    | "#c9ee4f"
  haven          | "Haven"    | "#2fe0d0"
  jasper         | "Jasper"   | "#ff8f52"
  lilac          | "Lilac"    | "#ee6cf5"
  marl           | "Marl"     | "#d2b48f"
  neve           | "Neve"     | "#7890ff"
}

pub fn planet_of(band: Size) -> Planet { Planet.all[band] }
