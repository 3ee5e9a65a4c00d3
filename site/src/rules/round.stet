// One delivery round: where the courier has trodden, and what comes of putting a boot down.
import ./chart { is_in_village }
import ./country { Country }
import ./geometry { Bearing, Point }
import ./swing { Swing }
import ./terrain { Ground }
import ./trail { Trail }

pub type Round {
  pub readonly country: Frozen<Country>,
  pub readonly trail: Trail,
  pub readonly splashes: Int = 0,
}
  claim @trail.prints[0].heel == @country.post_office
  // No boot ever stands in water.
  claim every print in @trail.prints { @country.terrain.ground_at(print.heel) != :water }

pub fn Round.new(country: Frozen<Country>) -> Round {
  Round { country, trail: Trail(country.post_office) }
}

pub fn Round.heel(self) -> Point { @trail.planted().heel }

pub fn Round.ground(self) -> Ground { @country.terrain.ground_at(@heel()) }

// The free boot sets off from the print that it has just left, or from the south if there's none.
pub fn Round.swing(self) -> Swing {
  strides = @trail.strides()
  from = if strides == 0 { 180 } else { @heel().bearing_to(@trail.prints[strides - 1].heel) }
  Swing { foot: @trail.planted().foot.other(), from, ground: @ground() }
}

// The stride that delivered a village's letter, which is the first to have landed there.
pub fn Round.delivered_on(self, village: Int) -> Int? {
  address = @country.villages[village].address()
  @trail.prints.find_where(print => is_in_village(print.heel, address))
}

pub fn Round.undelivered(self) -> List<Int> {
  var waiting = List<Int>()
  for village, _ in @country.villages {
    if @delivered_on(village) is none { waiting.push(village) }
  }

  waiting
}

pub fn Round.is_finished(self) -> Bool {
  claim result == every village in @country.villages {
    any print in @trail.prints { is_in_village(print.heel, village.address()) }
  }

  @country.villages.all(village => {
    @trail.prints.any(print => is_in_village(print.heel, village.address()))
  })
}

// A splash counts as a stride, or it would cost nothing to press at random near a lake.
pub fn Round.score(self) -> Int { @trail.strides() + @splashes }

pub type Landing = splash | stood(Ground) | delivered(village: Int)

// What would come of putting the free boot down now.
pub fn Round.landing(self, bearing: Bearing) -> Landing {
  heel = @heel().stepped(bearing)
  ground = @country.terrain.ground_at(heel)
  if ground == :water { return :splash }
  for i, village in @country.villages {
    if is_in_village(heel, village.address()) and @delivered_on(i) is none { return :delivered(i) }
  }

  :stood(ground)
}

// Water refuses the boot, so the same one goes on swinging.
pub fn Round.put_down(edit self, bearing: Bearing) -> Landing {
  spec target = old @heel().stepped(bearing)
  claim (result == :splash) == (@country.terrain.ground_at(target) == :water)
  claim if result == :splash { @trail == old @trail } else { @heel() == target }
  claim if result != :splash { @trail.strides() == old @trail.strides() + 1 }
  claim if result is :delivered(village) {
    is_in_village(target, @country.villages[village].address())
  }

  claim @score() == old @score() + 1
  claim every i, print in old @trail.prints { @trail.prints[i] == print }

  landing = @landing(bearing)
  if landing == :splash { @splashes += 1 } else { @trail.add(@heel().stepped(bearing)) }
  landing
}

// A courier whose boot has sunk scrambles back, print by print, to the last firm ground.
pub fn Round.scramble_back(edit self) {
  claim @ground().is_firm()
  claim if not old @ground().is_firm() { @score() >= old @score() + 1 }
  claim every i, print in old @trail.prints { @trail.prints[i] == print }

  firm = @trail.prints.find_last_where(print => @country.terrain.ground_at(print.heel).is_firm())
  @trail.retrace(firm else panic("the post office is on firm ground"))
}
