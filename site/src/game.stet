// The round that is being played, and the clock that swings the boot.
import browser
import ./atlas
import ./logbook
import ./rules/bag { Bag, BagId }
import ./rules/choice
import ./rules/country { generate }
import ./rules/diary { Diary }
import ./rules/geometry { Point }
import ./rules/par
import ./rules/round { Landing, Round }
import ./rules/stopwatch { Stopwatch }
import ./rules/way
import ./settings
import ./shelf
import ./sound

pub type News = set_out | picked_up(has_sunk: Bool) | landed(Landing) | sank(strides_back: Int)

pub var number = atlas.number
pub var round = Round(Frozen.of(Bag(Frozen.of(generate(@number)), atlas.bag_kind)))

// This goes up whenever a round sets out or is picked up.
pub var outings = 0
pub var news = News.set_out

// Whether what the news tells of also used up the express's last stride.
pub var has_turned_late = false

// The chosen letter. Any other in the bag is delivered just as well.
pub var chosen = choice.preferred_letter(@round)

// Where the latest press came down, even if that was in water.
pub var last_touch: Point? = none

pub var is_hinting = false

// Whether the way has been shown at any time in this round.
pub var was_hinted = false

pub var is_paused = false
pub var is_reporting = false

pub var stopwatch = Stopwatch()

pub live bag = @round.bag
pub live bag_id = BagId { number: @number, kind: @bag.kind }
pub live country = @bag.country
pub live official_round = par.official_round(@bag)
pub live par = @official_round.score()
pub live waiting = @round.waiting()
pub live delivered = @bag.letters.size - @round.letters_to_go()
pub live is_finished = @round.is_finished()

pub live hint = if @is_hinting and @chosen is some(place) {
  way.hint(@round, @stopwatch, place)
} else {
  none
}

pub live swing = @round.swing()
pub live swung_ms: Size = @stopwatch.ms()
pub live bearing = @swing.bearing_at(@swung_ms)

// No frame shows a boot that should have sunk, and no hint goes unnoted. The chosen letter is
// in the bag, which the proof of the hints takes for granted.
tested claim not @swing.has_sunk_at(@swung_ms)
tested claim if @hint is not none { @was_hinted }
tested claim if @chosen is some(place) { @waiting.has(place) } else { @is_finished }

task follow_the_address {
  restart on atlas.number, atlas.bag_kind

  if atlas.number == @number and atlas.bag_kind == @bag.kind { return arrive(@bag) }
  country_there = if atlas.number == @number { @country } else { Frozen.of(generate(atlas.number)) }
  @number = atlas.number
  arrive(Frozen.of(Bag(country_there, atlas.bag_kind)))
}

// Back and Forward may thaw this page just as it was left, without loading it again.
task arrive_when_thawed {
  loop {
    shown = await window.next_pageshow()
    if shown.persisted { arrive(@bag) }
  }
}

task keep_swinging {
  run while not @is_finished and not @is_paused

  var last_frame = await Window.next_frame()
  loop {
    now = await Window.next_frame()
    gap = (1000.0 * (now - last_frame)).round().to_int_clamped(0, 1_000_000_000)
    @stopwatch.count_frame(gap, settings.is_slow)
    last_frame = now
    if @swing.has_sunk_at(@swung_ms) { sink() }
  }
}

// The pause lets the last delivery be seen, and keeps a stray press off the report's buttons.
task report_when_finished {
  run while @is_finished

  await sleep(1200ms)
  @is_reporting = true
}

// The boot lands where it was last drawn.
pub fn put_down() {
  if @is_paused { return }
  touch = @round.heel().stepped(@bearing)
  before = copy @round
  landing = @stopwatch.press(edit @round) else return
  @last_touch = touch
  @news = :landed(landing)
  follow_move(before)
  keep_move()
  if @is_finished and not @was_hinted { logbook.record(@bag_id, @round.score()) }
  sound.play_landing(landing, @round.trail.planted().foot, @delivered)
}

// Call this after each move, with the round as it was.
fn follow_move(before: Round) {
  place = @chosen else panic("a letter is chosen until the round is over")
  @chosen = choice.chosen_after(before, @round, place, @is_hinting)
  @has_turned_late = choice.has_turned_late(before, @round)
}

pub fn pause() { @is_paused = true }
pub fn resume() { @is_paused = false }

pub fn start_again() {
  shelf.throw_away(@bag_id)
  set_out(@bag)
}

// Every change to the round is kept at once, since a tab can go without warning.
fn keep_move() { shelf.keep(@bag_id, as_diary()) }
fn keep_choices() { shelf.keep_choices(@bag_id, @bag, as_diary()) }

fn as_diary() -> Diary {
  Diary { moves: @round.moves, chosen: @chosen, was_hinted: @was_hinted }
}

// Picks up the round that was kept for this bag, or else starts one.
fn arrive(bag: Frozen<Bag>) {
  set_out(bag)
  diary = shelf.find(@bag_id) else return
  back = diary.pick_up(bag) else return
  @round = back.round
  @news = :picked_up(back.before_sinking is not none)
  @chosen = diary.chosen
  if back.before_sinking is some(left) { follow_move(left) }
  @was_hinted = diary.was_hinted
  @is_reporting = @is_finished
}

fn set_out(bag: Frozen<Bag>) {
  @round = Round(bag)
  @outings += 1
  @news = :set_out
  @has_turned_late = false
  @chosen = choice.preferred_letter(@round)
  @last_touch = none
  @is_hinting = false
  @was_hinted = false
  @is_reporting = false
  @stopwatch = Stopwatch()
}

pub fn toggle_hints() {
  if @is_finished { return }
  @is_hinting = not @is_hinting
  if @was_hinted { return }
  @was_hinted = true
  keep_choices()
}

pub fn choose(place: Int) {
  if @chosen == place or not @waiting.has(place) { return }
  @chosen = place
  keep_choices()
}

// Chooses the next or the previous letter in the bag.
pub fn choose_along(steps: Int) {
  at = @waiting.find(@chosen else return) else return
  choose(@waiting[(at + steps).floor_mod(@waiting.size)])
}

fn sink() {
  before = copy @round
  @news = :sank(@stopwatch.sink(edit @round))
  @last_touch = none
  follow_move(before)
  keep_move()
  sound.play_sinking()
}
