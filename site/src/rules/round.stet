// One delivery round: where the courier has trodden, and what comes of putting a boot down.
import ./bag { Bag }
import ./chart { Advice, is_in_village }
import ./geometry { Bearing, Point }
import ./swing { Swing }
import ./terrain { Ground }
import ./trail { Print, Trail }

// What a late express adds to the score.
pub const late_fine = 3

// Something that counted: a press, whether it was a stride or a splash, or a marsh giving way.
pub type Move = press(Bearing) | sinking

pub type Round {
  pub readonly bag: Frozen<Bag>,
  pub readonly trail: Trail,
  // For each letter, the stride that delivered it.
  pub readonly delivered_on: List<Int?>,
  // For each splash, which print the courier was standing in.
  pub readonly splashes: List<Int> = [],
  // The stride that delivered the express, if it was late.
  pub readonly fined_on: Int? = none,
  pub readonly moves: List<Move> = [],
}
  claim @trail.prints[0].heel == @bag.country.post_office
  claim @delivered_on.size == @bag.letters.size
  // No boot ever stands in water.
  claim every print in @trail.prints { @bag.ground_at(print.heel) != :water }
  // A letter is delivered only by a heel that suits it, and a reply only after what it answers.
  claim every place, letter in @bag.letters {
    if @delivered_on[place] is some(stride) {
      1 <= stride <= @trail.strides()
        and letter.suits(@trail.prints[stride])
        and if letter.terms is :reply(to) {
          @delivered_on[to] is some(earlier) and earlier < stride
        }
    }
  }
  // The first such heel delivers any letter that was in the bag from the start.
  claim every place, letter in @bag.letters {
    every stride, print in @trail.prints {
      if letter.suits(print) and letter.terms is not :reply(_) {
        @delivered_on[place] is some(first) and first <= stride
      }
    }
  }
  // There's a fine just when the express was delivered after it was due.
  claim if @fined_on is some(stride) {
    any place, letter in @bag.letters {
      letter.terms is :express(_) and @delivered_on[place] == stride
    }
  }
  claim every place, letter in @bag.letters {
    if letter.terms is :express(due) and @delivered_on[place] is some(stride) {
      (@fined_on == stride) == (stride + @splashes.count(print => print < stride) > due)
    }
  }
  // Nothing happens after the last delivery, so each stride and splash belongs to a leg.
  claim @trail.strides() == 0 or has_letters_left(@delivered_on, @trail.strides() - 1)
  claim every print in @splashes {
    0 <= print <= @trail.strides() and has_letters_left(@delivered_on, print)
  }
  // Nothing changes the bag, rubs out a print, or takes back a splash or a delivery.
  claim every method { @bag == old @bag and @splashes.starts_with(old @splashes) }
  claim every method { @trail.prints.starts_with(old @trail.prints) }
  claim every method {
    every place, stride in old @delivered_on { stride is none or @delivered_on[place] == stride }
  }

spec fn has_letters_left(delivered_on: [Int?], stride: Int) -> Bool {
  any delivery in delivered_on {
    if delivery is some(later) { later > stride }
  }
}

pub fn Round.new(bag: Frozen<Bag>) -> Round {
  Round {
    bag,
    trail: Trail(bag.country.post_office),
    delivered_on: List.filled(bag.letters.size, none),
  }
}

pub fn Round.heel(self) -> Point { @trail.planted().heel }

pub fn Round.ground(self) -> Ground { @bag.ground_at(@heel()) }

// The free boot sets off from the print that it has just left, or from the south if there's none.
pub fn Round.swing(self) -> Swing {
  claim result.ground == @bag.ground_at(@trail.prints[@trail.prints.size - 1].heel)
  claim result.foot != @trail.prints[@trail.prints.size - 1].foot

  strides = @trail.strides()
  from = if strides == 0 { 180 } else { @heel().bearing_to(@trail.prints[strides - 1].heel) }
  Swing { foot: @trail.planted().foot.other(), from, ground: @ground() }
}

pub fn Round.is_delivered(self, place: Int) -> Bool { @delivered_on[place] is not none }

pub fn Round.is_in_bag(self, place: Int) -> Bool {
  if not 0 <= place < @bag.letters.size or @is_delivered(place) { return false }
  if @bag.letters[place].terms is :reply(to) { @is_delivered(to) } else { true }
}

// The letters that are in the bag, in order and once each.
pub fn Round.waiting(self) -> List<Int> {
  claim result == range_list(0, @bag.letters.size).filter(place => @is_in_bag(place))
  claim result.is_empty() == @is_finished()

  var waiting = List<Int>()
  for place, _ in @bag.letters {
    if @is_in_bag(place) { waiting.push(place) }
  }

  // While a reply is unwritten, the letter that it answers is in the bag.
  prove every letter in @bag.letters {
    if letter.terms is :reply(to) { @is_delivered(to) or @is_in_bag(to) }
  }

  prove every place in 0..@bag.letters.size {
    if @is_in_bag(place) { waiting.has(place) }
  }

  waiting
}

// This counts a reply that has yet to come into the bag.
pub fn Round.letters_to_go(self) -> Int { @delivered_on.count(stride => stride is none) }

pub fn Round.is_finished(self) -> Bool {
  claim result == every place in 0..@bag.letters.size { @is_delivered(place) }

  @delivered_on.all(stride => stride is not none)
}

// The letter, if any, that's still in the bag because the wrong boot is standing in its village.
pub fn Round.wrong_footed(self) -> Int? {
  other_boot = Print { heel: @heel(), foot: @trail.planted().foot.other() }
  @waiting().first_where(
    place => @bag.letters[place].terms is :boot(_) and @bag.letters[place].suits(other_boot)
  )
}

// What a letter's chart says to do from here.
pub fn Round.advice(self, place: Int) -> Advice { @bag.letters[place].advice_at(@trail.planted()) }

// The most strides that it allows from here.
pub spec fn Round.strides_left(self, place: Int) -> Int {
  if @is_delivered(place) { 0 } else { @advice(place).strides }
}

// Whether a letter was delivered late, or would be by the very next stride.
pub fn Round.is_late(self, place: Int) -> Bool {
  :express(due) = @bag.letters[place].terms else return false
  if @is_delivered(place) { @fined_on is not none } else { @score() >= due }
}

pub fn Round.fine(self) -> Int {
  if @fined_on is none { 0 } else { late_fine }
}

// A splash counts as a stride, or it would cost nothing to press at random near a lake.
pub fn Round.score(self) -> Int {
  claim result == @trail.prints.size - 1 + @splashes.size + if @fined_on is none { 0 } else { 3 }

  @trail.strides() + @splashes.size + @fine()
}

// What the score was just after a stride.
pub fn Round.score_after(self, stride: Int) -> Int {
  claim if @is_finished() and stride == @trail.strides() { result == @score() }

  fine = if @fined_on is some(late) and late <= stride { late_fine } else { 0 }
  stride + @splashes.count(print => print < stride) + fine
}

pub type Landing = splash | stood(Ground) | delivered(place: Int)

// What would come of putting the free boot down now.
pub fn Round.landing(self, bearing: Bearing) -> Landing {
  spec next = @trail.planted().stepped(bearing)
  claim (result == :splash) == (@bag.ground_at(next.heel) == :water)
  claim if result is :stood(under) { under == @bag.ground_at(next.heel) }
  claim if result is :delivered(place) { 0 <= place < @bag.letters.size }
  claim every place, letter in @bag.letters {
    (result == :delivered(place))
      == (result != :splash and letter.suits(next) and @is_in_bag(place))
  }

  // The post office takes either heel, once the letter that the reply answers is delivered.
  claim every place, letter in @bag.letters {
    if letter.terms is :reply(to) and result != :splash and not @is_delivered(place) {
      (result == :delivered(place))
        == (@is_delivered(to) and is_in_village(next.heel, @bag.country.post_office))
    }
  }

  print = @trail.planted().stepped(bearing)
  ground = @bag.ground_at(print.heel)
  if ground == :water { return :splash }
  for place, letter in @bag.letters {
    if letter.suits(print) and @is_in_bag(place) { return :delivered(place) }
  }

  :stood(ground)
}

// Water refuses the boot, so the same one goes on swinging.
pub fn Round.put_down(edit self, bearing: Bearing) -> Landing {
  require not @is_finished()
  spec next = old @trail.planted().stepped(bearing)
  claim (result == :splash) == (@bag.ground_at(next.heel) == :water)
  claim if result == :splash { @trail == old @trail } else { @trail.planted() == next }
  claim if result != :splash { @trail.strides() == old @trail.strides() + 1 }
  claim if result is :stood(under) { under == @ground() }

  // Each delivery is announced, and nothing else is announced as one.
  claim every place in 0..@bag.letters.size {
    (result == :delivered(place)) == (@is_delivered(place) and not old @is_delivered(place))
  }

  // The marks on the boot's circle, which come from `landing`, tell the truth.
  claim result == old @landing(bearing)
  claim every i, print in old @trail.prints { @trail.prints[i] == print }

  // A press adds one to the score, and three more just when it delivers the express too late.
  spec is_overdue = old @landing(bearing) is :delivered(place)
    and (old @bag).letters[place].terms is :express(due)
    and old @score() + 1 > due
  claim @score() == old @score() + if is_overdue { 4 } else { 1 }
  claim @fine() == old @fine() + if is_overdue { 3 } else { 0 }

  landing = @landing(bearing)
  is_fined = landing is :delivered(place) and @is_late(place)
  @moves.push(:press(bearing))
  if landing == :splash {
    @splashes.push(@trail.strides())
  } else {
    @trail.add(@heel().stepped(bearing))
  }

  if landing is :delivered(place) { @delivered_on[place] = @trail.strides() }
  if is_fined { @fined_on = @trail.strides() }
  landing
}

// A courier whose boot has sunk scrambles back, print by print, to the last firm ground. Returns
// how many strides that took.
// allow(slow-guard): this looks through the prints anyway.
pub fn Round.scramble_back(edit self) -> Int {
  require not @is_finished()
  spec sunk_at = old @trail.strides()
  claim @ground().is_firm()
  claim if not old @ground().is_firm() { result >= 1 }
  claim every i, print in old @trail.prints { @trail.prints[i] == print }

  // The way back is the way out in reverse, and each of its strides counts once.
  claim 0 <= result <= sunk_at and @trail.strides() == sunk_at + result
  claim @score() == old @score() + result
  claim every i in 0..=result { @trail.prints[sunk_at + i] == @trail.prints[sunk_at - i] }

  // It passes no firm ground, so the firm ground that it ends on is the last.
  claim every i in 0..result { @bag.ground_at(@trail.prints[sunk_at - i].heel) == :marsh }

  // Sinking neither delivers a letter nor puts one back in the bag.
  claim @delivered_on == old @delivered_on and @fined_on == old @fined_on

  strides = @trail.strides()
  firm = @trail.prints.find_last_where(print => @bag.ground_at(print.heel).is_firm())
  @moves.push(:sinking)
  @trail.retrace(firm else panic("the post office is on firm ground"))
  @trail.strides() - strides
}
