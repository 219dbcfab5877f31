// Reads an area out of a reply, as a dispatcher would.

// In degrees and meters.
pub data Printed { south: F64, west: F64, north: F64, east: F64, width: F64, height: F64 }

pub fn Printed.new(line: Str) -> Printed {
  ["area", south, west, "to", north, east, "center", _, _, width, "by", height, "m"] =
    line.replace(";", "").replace(",", " ").words().list()[..] else panic("{line}")
  Printed {
    south: number(south),
    west: number(west),
    north: number(north),
    east: number(east),
    width: number(width),
    height: number(height),
  }
}

fn number(word: Str) -> F64 { word.to_float() else panic("{word} isn't a number") }

// An area that crosses the 180th meridian has the greater longitude in the west.
pub fn Printed.has(self, latitude: F64, longitude: F64) -> Bool {
  @south <= latitude <= @north
    and if @west <= @east {
      @west <= longitude <= @east
    } else {
      @west <= longitude or longitude <= @east
    }
}
