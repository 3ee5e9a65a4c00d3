// How the free boot circles the planted one. Times are milliseconds since that one was planted.
import ./chart { slack }
import ./geometry { Bearing, turned }
import ./terrain { Ground }
import ./trail { Foot }

// How long a marsh holds a boot up.
pub const sinking_ms = 2500

// A press may be this early or late, and still keep to a verified route.
pub const leeway_ms = 50

// `foot` is the one in the air, and `ground` is under the other's heel.
pub data Swing { foot: Foot, from: Bearing, ground: Ground }

pub fn Swing.ms_per_degree(self) -> Int {
  if @ground == :hilltop { 20 } else { 10 }
}

// Each boot swings out round its own side of the courier, which is clockwise for the left one.
pub fn Swing.direction(self) -> Int {
  if @foot == :left { 1 } else { -1 }
}

pub fn Swing.bearing_at(self, ms: Size) -> Bearing {
  turned(@from, @direction() * (ms / @ms_per_degree()))
}

// When the boot first passes over a bearing.
pub fn Swing.first_reaches(self, bearing: Bearing) -> Size {
  claim @bearing_at(result) == bearing
  claim every earlier in 0..result { @bearing_at(earlier) != bearing }

  (@direction() * (bearing - @from)).floor_mod(360) * @ms_per_degree()
}

pub fn Swing.has_sunk_at(self, ms: Size) -> Bool { @ground == :marsh and ms >= sinking_ms }

pub proof fn a_turn_takes_its_time(swing: Swing, ms: u32) {
  spec turn_ms = if swing.ground == :hilltop { 7200 } else { 3600 }
  claim swing.bearing_at(0) == swing.from
  claim swing.bearing_at(ms + turn_ms) == swing.bearing_at(ms)

  // After a quarter of that time, the left boot is a quarter turn clockwise.
  claim swing.bearing_at(ms + turn_ms / 4)
    == turned(swing.bearing_at(ms), if swing.foot == :left { 90 } else { -90 })
}

// This turns the charts' slack, which is in degrees, into time.
pub proof fn leeway_is_within_slack(swing: Swing, intended: Size, pressed: Size) {
  require (pressed - intended).abs() <= leeway_ms
  claim any error in -slack..=slack {
    swing.bearing_at(pressed) == turned(swing.bearing_at(intended), error)
  }

  pace = swing.ms_per_degree()
  off_by = swing.direction() * (pressed / pace - intended / pace)
  prove swing.bearing_at(pressed) == turned(swing.bearing_at(intended), off_by)
}
