// The round that is being played, and the clock that swings the boot.
import browser
import ./atlas
import ./logbook
import ./outing { Outing }
import ./rules/bag { Bag, BagId }
import ./rules/country { generate }
import ./rules/par
import ./rules/stopwatch { Stopwatch }
import ./rules/way
import ./settings
import ./shelf
import ./sound

pub var number = atlas.number
pub var outing = Outing(Frozen.of(Bag(Frozen.of(generate(@number)), atlas.bag_kind)))

// This changes with every frame, so it has a var of its own.
pub var stopwatch = Stopwatch()

pub var is_paused = false

// This is only here so that mailbag.stet can scroll to the chosen letter as each outing begins.
pub var outings_begun = 0

pub live bag = @outing.round.bag
pub live bag_id = BagId { number: @number, kind: @bag.kind }
pub live country = @bag.country
pub live official_round = par.official_round(@bag)
pub live par = @official_round.score()
pub live waiting = @outing.round.waiting()
pub live delivered = @bag.letters.size - @outing.round.letters_to_go()
pub live is_finished = @outing.round.is_finished()

pub live hint = if @outing.is_hinting and @outing.chosen is some(place) {
  way.hint(@outing.round, @stopwatch, place)
} else {
  none
}

pub live swing = @outing.round.swing()
pub live swung_ms: Size = @stopwatch.ms()
pub live bearing = @swing.bearing_at(@swung_ms)

// No frame shows a boot that should have sunk, and no hint goes unnoted. The chosen letter is
// in the bag, which the proof of the hints takes for granted.
tested claim not @swing.has_sunk_at(@swung_ms)
tested claim if @hint is not none { @outing.was_hinted }
tested claim if @outing.chosen is some(place) { @waiting.has(place) } else { @is_finished }

task follow_the_address {
  restart on atlas.number, atlas.bag_kind

  if atlas.number == @number and atlas.bag_kind == @bag.kind { return arrive(@bag) }
  country_there = if atlas.number == @number { @country } else { Frozen.of(generate(atlas.number)) }
  @number = atlas.number
  arrive(Frozen.of(Bag(country_there, atlas.bag_kind)))
}

// Back and Forward may thaw this page just as it was left, without loading it again.
task arrive_when_thawed {
  loop {
    shown = await window.next_pageshow()
    if shown.persisted { arrive(@bag) }
  }
}

task keep_swinging {
  run while not @is_finished and not @is_paused

  var last_frame = await Window.next_frame()
  loop {
    now = await Window.next_frame()
    gap = (1000.0 * (now - last_frame)).round().to_int_clamped(0, 1_000_000_000)
    @stopwatch.count_frame(gap, settings.is_slow)
    last_frame = now
    if @swing.has_sunk_at(@swung_ms) { sink() }
  }
}

// The pause lets the last delivery be seen, and keeps a stray press off the report's buttons.
task report_when_finished {
  run while @is_finished

  await sleep(1200ms)
  @outing.is_reporting = true
}

// Picks up the round that was kept for this bag, or else starts one.
fn arrive(bag: Frozen<Bag>) {
  diary = shelf.find(BagId { number: @number, kind: bag.kind }) else return begin(Outing(bag))
  begin(Outing.from_diary(diary, bag) else Outing(bag))
}

pub fn start_again() {
  shelf.throw_away(@bag_id)
  begin(Outing(@bag))
}

fn begin(take outing: Outing) {
  @outing = outing
  @stopwatch = Stopwatch()
  @outings_begun += 1
}

pub fn put_down() {
  if @is_paused { return }
  landing = @outing.press(edit @stopwatch) else return
  keep_move()
  if @is_finished and not @outing.was_hinted { logbook.record(@bag_id, @outing.round.score()) }
  sound.play_landing(landing, @outing.round.trail.planted().foot, @delivered)
}

fn sink() {
  @outing.sink(edit @stopwatch)
  keep_move()
  sound.play_sinking()
}

pub fn toggle_hints() {
  if @is_finished { return }
  @outing.is_hinting = not @outing.is_hinting
  if @outing.was_hinted { return }
  @outing.was_hinted = true
  keep_choices()
}

pub fn choose(place: Int) {
  if @outing.chosen == place or not @waiting.has(place) { return }
  @outing.chosen = place
  keep_choices()
}

// Chooses the next or the previous letter in the bag.
pub fn choose_along(steps: Int) {
  at = @waiting.find(@outing.chosen else return) else return
  choose(@waiting[(at + steps).floor_mod(@waiting.size)])
}

// Every change to the round is kept as soon as it's made, since a tab can go without warning.
fn keep_move() { shelf.keep(@bag_id, @outing.as_diary()) }
fn keep_choices() { shelf.keep_choices(@bag_id, @bag, @outing.as_diary()) }

pub fn pause() { @is_paused = true }
pub fn resume() { @is_paused = false }
