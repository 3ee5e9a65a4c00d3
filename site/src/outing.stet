// A round, and all that the page knows about it, from when it sets out or is picked up until it's
// left. game.stet holds the one that's in play.
import ./rules/bag { Bag }
import ./rules/choice
import ./rules/diary { Diary }
import ./rules/geometry { Point }
import ./rules/round { Landing, Round }
import ./rules/stopwatch { Stopwatch }

pub type News = set_out | picked_up(has_sunk: Bool) | landed(Landing) | sank(strides_back: Int)

pub data Outing {
  round: Round,
  // The place of the letter to make for. Any other in the bag is delivered just as well.
  chosen: Int?,
  news: News = :set_out,
  // Whether what the news tells of also used up the express's last stride.
  has_turned_late: Bool = false,
  // Where the latest press came down, even if that was in water.
  last_touch: Point? = none,
  is_hinting: Bool = false,
  // Whether the way has been asked for at any time in this round.
  was_hinted: Bool = false,
  is_reporting: Bool = false,
}

pub fn Outing.new(bag: Frozen<Bag>) -> Outing {
  round = Round(bag)
  Outing { chosen: choice.preferred_letter(round), round }
}

// Returns none if the rules couldn't have produced this diary.
pub fn Outing.from_diary(diary: Diary, bag: Frozen<Bag>) -> Outing? {
  back = try diary.pick_up(bag)
  var outing = Outing {
    round: back.round,
    chosen: diary.chosen,
    news: :picked_up(has_sunk: false),
    was_hinted: diary.was_hinted,
    is_reporting: back.round.is_finished(),
  }

  // The way back from a marsh is a move like any other, so it can make the express late.
  if back.before_sinking is some(before) { outing.follow_move(before, :picked_up(has_sunk: true)) }
  outing
}

pub fn Outing.as_diary(self) -> Diary {
  Diary { moves: @round.moves, chosen: @chosen, was_hinted: @was_hinted }
}

// The boot lands where the clock has it, which is where it was last drawn. Returns none if the
// press is ignored.
pub fn Outing.press(edit self, edit watch: Stopwatch) -> Landing? {
  before = copy @round
  touch = before.heel().stepped(before.swing().bearing_at(watch.ms()))
  landing = try watch.press(edit @round)
  @follow_move(before, :landed(landing), touch: touch)
  landing
}

pub fn Outing.sink(edit self, edit watch: Stopwatch) {
  before = copy @round
  strides_back = watch.sink(edit @round)
  @follow_move(before, :sank(strides_back))
}

// Brings the rest up to date with a move that the round has just made.
fn Outing.follow_move(edit self, before: Round, news: News, touch: Point? = none) {
  place = @chosen else panic("a letter is chosen until the round is over")
  @chosen = choice.chosen_after(before, @round, place, @is_hinting)
  @news = news
  @has_turned_late = choice.has_turned_late(before, @round)
  @last_touch = touch
}
