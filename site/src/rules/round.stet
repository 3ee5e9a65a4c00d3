// One delivery round: where the courier has trodden, and what comes of putting a boot down.
import ./chart { is_in_village }
import ./country { Country }
import ./geometry { Bearing, Point }
import ./swing { Swing }
import ./terrain { Ground }
import ./trail { Trail }

// Something that counted: a press, whether it was a stride or a splash, or a marsh giving way.
pub type Move = press(Bearing) | sinking

pub type Round {
  pub readonly country: Frozen<Country>,
  pub readonly trail: Trail,
  // For each splash, which print the courier was standing in.
  pub readonly splashes: List<Int> = [],
  pub readonly moves: List<Move> = [],
}
  claim @trail.prints[0].heel == @country.post_office
  // No boot ever stands in water.
  claim every print in @trail.prints { @country.terrain.ground_at(print.heel) != :water }
  // Nothing happens after the last delivery, so each stride and splash belongs to a leg.
  claim @trail.strides() == 0 or has_letters_left(@country.value, @trail, @trail.strides() - 1)
  claim every print in @splashes {
    0 <= print <= @trail.strides() and has_letters_left(@country.value, @trail, print)
  }
  // Nothing changes the country, rubs out a print or takes back a splash.
  claim every method {
    @country == old @country and @splashes.starts_with(old @splashes)
  }
  claim every method { @trail.prints.starts_with(old @trail.prints) }

spec fn has_letters_left(country: Country, trail: Trail, stride: Int) -> Bool {
  any village in country.villages {
    every i, print in trail.prints {
      i > stride or not is_in_village(print.heel, village.address())
    }
  }
}

pub fn Round.new(country: Frozen<Country>) -> Round {
  Round { country, trail: Trail(country.post_office) }
}

pub fn Round.heel(self) -> Point { @trail.planted().heel }

pub fn Round.ground(self) -> Ground { @country.terrain.ground_at(@heel()) }

// The free boot sets off from the print that it has just left, or from the south if there's none.
pub fn Round.swing(self) -> Swing {
  claim result.ground == @country.terrain.ground_at(@trail.prints[@trail.prints.size - 1].heel)
  claim result.foot != @trail.prints[@trail.prints.size - 1].foot

  strides = @trail.strides()
  from = if strides == 0 { 180 } else { @heel().bearing_to(@trail.prints[strides - 1].heel) }
  Swing { foot: @trail.planted().foot.other(), from, ground: @ground() }
}

// Whether a heel has ever landed in a village. Every claim about letters is in terms of this.
pub spec fn Round.has_reached(self, village: Int) -> Bool {
  0 <= village < @country.villages.size and any print in @trail.prints {
    is_in_village(print.heel, @country.villages[village].address())
  }
}

// The stride that delivered a village's letter, which is the first to have landed there.
pub fn Round.delivered_on(self, village: Int) -> Int? {
  spec there = @country.villages[village].address()
  claim (result is not none) == @has_reached(village)
  claim if result is some(stride) {
    is_in_village(@trail.prints[stride].heel, there)
      and every earlier in 0..stride { not is_in_village(@trail.prints[earlier].heel, there) }
  }

  address = @country.villages[village].address()
  @trail.prints.find_where(print => is_in_village(print.heel, address))
}

// The villages whose letters are still in the bag, in order and once each.
pub fn Round.undelivered(self) -> List<Int> {
  claim result == range_list(0, @country.villages.size).filter(village => not @has_reached(village))
  claim result.is_empty() == @is_finished()

  var waiting = List<Int>()
  for village, _ in @country.villages {
    if @delivered_on(village) is none { waiting.push(village) }
  }

  waiting
}

pub fn Round.is_finished(self) -> Bool {
  claim result == every village in 0..@country.villages.size { @has_reached(village) }

  @country.villages.all(village => {
    @trail.prints.any(print => is_in_village(print.heel, village.address()))
  })
}

// A splash counts as a stride, or it would cost nothing to press at random near a lake.
pub fn Round.score(self) -> Int {
  claim result == @trail.prints.size - 1 + @splashes.size

  @trail.strides() + @splashes.size
}

// What the score was just after a stride.
pub fn Round.score_after(self, stride: Int) -> Int {
  claim if @is_finished() and stride == @trail.strides() { result == @score() }

  stride + @splashes.count(print => print < stride)
}

pub type Landing = splash | stood(Ground) | delivered(village: Int)

// What would come of putting the free boot down now.
pub fn Round.landing(self, bearing: Bearing) -> Landing {
  spec target = @heel().stepped(bearing)
  claim (result == :splash) == (@country.terrain.ground_at(target) == :water)
  claim if result is :stood(under) { under == @country.terrain.ground_at(target) }
  claim if result is :delivered(village) { 0 <= village < @country.villages.size }
  claim every i, village in @country.villages {
    (result == :delivered(i))
      == (result != :splash and is_in_village(target, village.address()) and not @has_reached(i))
  }

  heel = @heel().stepped(bearing)
  ground = @country.terrain.ground_at(heel)
  if ground == :water { return :splash }
  for i, village in @country.villages {
    if is_in_village(heel, village.address()) and @delivered_on(i) is none { return :delivered(i) }
  }

  :stood(ground)
}

// Water refuses the boot, so the same one goes on swinging.
pub fn Round.put_down(edit self, bearing: Bearing) -> Landing {
  require not @is_finished()
  spec target = old @heel().stepped(bearing)
  claim (result == :splash) == (@country.terrain.ground_at(target) == :water)
  claim if result == :splash { @trail == old @trail } else { @heel() == target }
  claim if result != :splash { @trail.strides() == old @trail.strides() + 1 }
  claim if result is :stood(under) { under == @ground() }
  claim if result is :delivered(village) {
    is_in_village(target, @country.villages[village].address())
  }

  // The first heel in a village is announced as its delivery, and no other is.
  claim every village in 0..@country.villages.size {
    (result == :delivered(village)) == (@has_reached(village) and not old @has_reached(village))
  }

  // The marks on the boot's circle, which come from `landing`, tell the truth.
  claim result == old @landing(bearing)
  claim @score() == old @score() + 1
  claim every i, print in old @trail.prints { @trail.prints[i] == print }

  landing = @landing(bearing)
  @moves.push(:press(bearing))
  if landing == :splash {
    @splashes.push(@trail.strides())
  } else {
    @trail.add(@heel().stepped(bearing))
  }

  landing
}

// A courier whose boot has sunk scrambles back, print by print, to the last firm ground. Returns
// how many strides that took.
// allow(slow-guard): this looks through the prints anyway.
pub fn Round.scramble_back(edit self) -> Int {
  require not @is_finished()
  spec sunk_at = old @trail.strides()
  claim @ground().is_firm()
  claim if not old @ground().is_firm() { result >= 1 }
  claim every i, print in old @trail.prints { @trail.prints[i] == print }

  // The way back is the way out in reverse, and each of its strides counts once.
  claim 0 <= result <= sunk_at and @trail.strides() == sunk_at + result
  claim @score() == old @score() + result
  claim every i in 0..=result {
    @trail.prints[sunk_at + i].heel == @trail.prints[sunk_at - i].heel
  }

  // It passes no firm ground, so the firm ground that it ends on is the last.
  claim every i in 0..result {
    @country.terrain.ground_at(@trail.prints[sunk_at - i].heel) == :marsh
  }

  // Sinking neither delivers a letter nor puts one back in the bag.
  claim every village in 0..@country.villages.size {
    @has_reached(village) == old @has_reached(village)
  }

  strides = @trail.strides()
  firm = @trail.prints.find_last_where(print => @country.terrain.ground_at(print.heel).is_firm())
  @moves.push(:sinking)
  @trail.retrace(firm else panic("the post office is on firm ground"))
  @trail.strides() - strides
}
