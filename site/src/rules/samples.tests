// Ground that is simple enough to work out answers on by hand.
import ./terrain { Layer, Terrain }

pub fn disc(east: F64, south: F64, radius: F64) -> Layer {
  Layer((x, y) => radius - (x - east).hypot(y - south))
}

// A meadow with a lake, a marsh and a hill. They are a stride north, east and south of (20, 18).
pub fn park() -> Terrain {
  Terrain {
    water: disc(20.0, 11.0, 2.0),
    marsh: disc(27.0, 18.0, 2.0),
    hills: disc(20.0, 25.0, 2.0),
  }
}
