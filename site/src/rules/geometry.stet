// Places, bearings and strides. They are all whole numbers, so no stride is ever rounded.

// The map is ruled in square cells. This many units make the side of one, because 5 × 13 × 17 × 29
// × 61 is the hypotenuse of enough whole-number triangles to have one near every degree.
pub const cell_side = 1_954_745
pub const cells_per_league = 3
pub const league = cells_per_league * cell_side

// This has room for the map, and for far more than a stride beyond each of its edges.
pub type Coordinate = Int where -100 * league <= it <= 100 * league

// x runs east from the map's top left corner, and y runs south.
pub data Point { x: Coordinate, y: Coordinate }

// Degrees clockwise from north.
pub type Bearing = Int where 0 <= it < 360

pub type Reach = Int where -7 * league <= it <= 7 * league

pub data Stride { east: Reach, south: Reach }
  where east * east + south * south == (7 * league) * (7 * league)

// The two shorter sides of such a triangle, for each degree from 0 to 45.
const triangles: List<(Int, Int)> = [
  (0, 1_954_745), (29_393, 1_954_524), (61_287, 1_953_784), (92_208, 1_952_569),
  (138_897, 1_949_804), (168_200, 1_947_495), (207_505, 1_943_700), (241_255, 1_939_800),
  (270_396, 1_935_953), (309_447, 1_930_096), (352_495, 1_922_700), (371_332, 1_919_151),
  (412_604, 1_910_703), (442_799, 1_903_932), (467_016, 1_898_137), (505_263, 1_888_316),
  (535_092, 1_880_081), (575_484, 1_868_113), (593_775, 1_862_380), (635_239, 1_848_648),
  (665_873, 1_837_836), (699_975, 1_825_120), (738_136, 1_810_023), (751_825, 1_804_380),
  (801_647, 1_782_804), (827_892, 1_770_769), (854_425, 1_758_120), (893_841, 1_738_412),
  (919_880, 1_724_775), (945_711, 1_710_748), (970_876, 1_696_593), (1_000_216, 1_679_463),
  (1_033_937, 1_658_916), (1_064_880, 1_639_225), (1_097_775, 1_617_380), (1_115_751, 1_605_032),
  (1_149_200, 1_581_255), (1_172_847, 1_563_796), (1_207_495, 1_537_200), (1_238_300, 1_512_495),
  (1_260_903, 1_493_704), (1_281_000, 1_476_505), (1_308_268, 1_452_399), (1_332_224, 1_430_457),
  (1_356_884, 1_407_087), (1_377_519, 1_386_892),
]

const strides: List<Stride> = List.filled_by(360, degrees => work_out_stride(degrees))

fn work_out_stride(degrees: Int) -> Stride {
  if degrees >= 90 {
    earlier = work_out_stride(degrees - 90)
    return Stride { east: -earlier.south, south: earlier.east }
  }

  scale = 7 * cells_per_league
  (short, long) = triangles[min(degrees, 90 - degrees)]
  (east, north) = if degrees <= 45 { (short, long) } else { (long, short) }
  Stride { east: east * scale, south: -north * scale }
}

pub fn stride(bearing: Bearing) -> Stride { strides[bearing] }

// A positive number of degrees turns clockwise.
pub fn turned(bearing: Bearing, degrees: Int) -> Bearing { (bearing + degrees).floor_mod(360) }

// Where a heel comes down, if the other one is planted here.
pub fn Point.stepped(self, bearing: Bearing) -> Point {
  claim are_a_stride_apart(self, result)

  step = stride(bearing)
  Point { x: @x + step.east, y: @y + step.south }
}

pub spec fn are_a_stride_apart(a: Point, b: Point) -> Bool {
  (b.x - a.x) * (b.x - a.x) + (b.y - a.y) * (b.y - a.y) == (7 * league) * (7 * league)
}

// These two are rounded, so they're for planning and reporting, and never judge a landing.
pub fn Point.bearing_to(self, other: Point) -> Bearing {
  degrees = F64(other.x - @x).atan2(F64(@y - other.y)).to_degrees()
  turned(0, degrees.round().to_int_clamped(-180, 180))
}

pub fn Point.leagues_to(self, other: Point) -> F64 {
  F64(other.x - @x).hypot(F64(other.y - @y)) / F64(league)
}

pub fn at_leagues(east: F64, south: F64) -> Point {
  Point { x: to_units(east), y: to_units(south) }
}

pub fn to_leagues(units: Int) -> F64 { F64(units) / F64(league) }

fn to_units(leagues: F64) -> Int {
  (leagues * F64(league)).round().to_int() else panic("that's far off the map")
}
