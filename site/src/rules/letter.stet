// One letter: where it's going, on what terms, and the charts that lead to its delivery.
import ./chart {
  Advice, Chart, is_in_village, slack, the_stride_gets_nearer, there_is_a_stride_to_take,
}
import ./geometry { Point, turned }
import ./terrain { Terrain }
import ./trail { Foot, Print }

// An express is due by a score. A reply comes into the bag when the letter at the place `to` is
// delivered.
pub type Terms = ordinary | boot(Foot) | express(due: Int) | awaits_reply | reply(to: Int)

// It has a chart for each boot that may be in the air, which are the same unless it wants one boot.
pub data Letter {
  addressee: Text,
  contents: Text,
  terms: Terms,
  for_left: Frozen<Chart>,
  for_right: Frozen<Chart>,
}

pub fn Letter.address(self) -> Point { @for_left.address }

fn Letter.allows(self, foot: Foot) -> Bool { @terms != :boot(foot.other()) }

// Whether a heel that came down like this could deliver it.
pub fn Letter.suits(self, print: Print) -> Bool {
  claim result
    == (is_in_village(print.heel, @address())
      and if @terms is :boot(wanted) { print.foot == wanted })

  is_in_village(print.heel, @address()) and @allows(print.foot)
}

pub fn Letter.advice_at(self, planted: Print) -> Advice {
  if planted.foot == :right {
    @for_left.advice_at(planted.heel)
  } else {
    @for_right.advice_at(planted.heel)
  }
}

// Whether a courier can be standing at its address with it still in the bag.
pub fn Letter.can_be_passed_by(self) -> Bool { @terms is :boot(_) | :reply(_) }

pub fn Letter.is_verified(self, terrain: Terrain) -> Bool {
  @for_left.address == @for_right.address
    and @for_left.leads_on(terrain, @for_right.value, @allows(:left))
    and @for_right.leads_on(terrain, @for_left.value, @allows(:right))
    and (not @can_be_passed_by()
      or (@for_left.starts_anywhere(terrain) and @for_right.starts_anywhere(terrain)))
}

// A stride that's aimed by the chart lands on firm ground, and either delivers the letter or leaves
// fewer to go. Every proof about the way and about par rests on this.
pub proof fn a_charted_stride_is_progress(
  letter: Letter,
  terrain: Terrain,
  planted: Print,
  error: Int,
) {
  require letter.is_verified(terrain), terrain.ground_at(planted.heel) != :water
  require letter.can_be_passed_by() or not letter.suits(planted), -slack <= error <= slack

  spec advice = letter.advice_at(planted)
  spec next = planted.stepped(turned(advice.aim, error))
  claim advice.strides > 0 and terrain.ground_at(next.heel).is_firm()
  claim letter.suits(next) or letter.advice_at(next).strides < advice.strides

  (left, right) = (letter.for_left.value, letter.for_right.value)
  if planted.foot == :right {
    there_is_a_stride_to_take(left, terrain, right, letter.allows(:left), planted.heel)
    the_stride_gets_nearer(left, terrain, right, letter.allows(:left), planted.heel, error)
  } else {
    there_is_a_stride_to_take(right, terrain, left, letter.allows(:right), planted.heel)
    the_stride_gets_nearer(right, terrain, left, letter.allows(:right), planted.heel, error)
  }
}
