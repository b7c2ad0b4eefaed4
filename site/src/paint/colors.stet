import ../setter { Star }

pub data Color { red: F64, green: F64, blue: F64 }
pub Color is vector

pub fn rgb(red: F64, green: F64, blue: F64) -> Color { Color { red, green, blue } }

pub fn Color.mix(self, other: Color, amount: F64) -> Color { self + (other - self) * amount }

pub fn Color.css(self, alpha: F64 = 1.0) -> Text {
  "rgb({@red.round()} {@green.round()} {@blue.round()} / {alpha.to_fixed(3)})"
}

pub const white = rgb(255.0, 255.0, 255.0)
pub const night = rgb(5.0, 7.0, 16.0)
pub const metal = rgb(17.0, 21.0, 36.0)
pub const glass = rgb(78.0, 96.0, 150.0)
pub const alarm = rgb(255.0, 72.0, 88.0)
pub const caution = rgb(255.0, 240.0, 40.0)

// A star is `core` in the middle, and fades through `body` to `limb` at its edge.
pub data Starlight { core: Color, body: Color, limb: Color }

pub fn starlight(star: Star) -> Starlight {
  match star {
    :dwarf => Starlight {
      core: rgb(255.0, 240.0, 208.0),
      body: rgb(255.0, 178.0, 104.0),
      limb: rgb(255.0, 112.0, 62.0),
    }
    :sun => Starlight {
      core: rgb(255.0, 253.0, 232.0),
      body: rgb(255.0, 222.0, 120.0),
      limb: rgb(255.0, 168.0, 52.0),
    }
    :giant => Starlight {
      core: rgb(255.0, 255.0, 255.0),
      body: rgb(208.0, 238.0, 255.0),
      limb: rgb(122.0, 192.0, 255.0),
    }
  }
}
