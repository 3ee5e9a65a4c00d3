// The footprints of a journey. The rules of the boots are claims on this type, so no journey that
// breaks them can be recorded.
import ./geometry { Bearing, Point, are_a_stride_apart }

pub type Foot = left | right

pub fn Foot.other(self) -> Foot {
  if self == :left { :right } else { :left }
}

pub data Print { heel: Point, foot: Foot }

// The print that the other boot would make.
pub fn Print.stepped(self, bearing: Bearing) -> Print {
  Print { heel: @heel.stepped(bearing), foot: @foot.other() }
}

pub type Trail { pub readonly prints: List<Print> }
  claim @prints.size >= 1
  // Every stride is exactly seven leagues.
  claim every i in 1..@prints.size { are_a_stride_apart(@prints[i - 1].heel, @prints[i].heel) }
  // The feet strictly alternate.
  claim every i in 1..@prints.size { @prints[i - 1].foot != @prints[i].foot }

// The right boot starts on the ground, and the left one in the air.
pub fn Trail.new(start: Point) -> Trail { Trail { prints: [Print { heel: start, foot: :right }] } }

pub fn Trail.planted(self) -> Print { @prints[@prints.size - 1] }

pub fn Trail.strides(self) -> Int { @prints.size - 1 }

pub fn Trail.add(edit self, heel: Point) {
  proved require are_a_stride_apart(@planted().heel, heel)

  @prints.push(Print { heel, foot: @planted().foot.other() })
}

// Walks back to an earlier print by treading in each one since, which takes a stride apiece.
pub fn Trail.retrace(edit self, to: Int) {
  proved require 0 <= to < @prints.size
  claim @planted().heel == (old @prints)[to].heel
  claim @strides() == 2 * old @strides() - to
  claim every i, print in old @prints { @prints[i] == print }
  claim every i in old @prints.size..@prints.size {
    @prints[i] == (old @prints)[2 * old @strides() - i]
  }

  for i in reverse to..@strides() { @add(@prints[i].heel) }
}
