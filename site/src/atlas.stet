// Which country is being played, and with which bag. Both are in the page's address, so a link
// shares them.
import browser
import locale
import router
import time
import ./rules/bag { BagKind }
import ./rules/country { CountryNumber }

// A day's country has the date for its number, as in 20270108.
fn number_for(moment: Moment) -> CountryNumber {
  day = locale.local_date(moment) else time.date(moment)
  CountryNumber.of(10_000 * Int(day.year) + 100 * Int(day.month) + Int(day.day)) else 1
}

var todays_number = number_for(Clock.now())

// This is played if the address names no country. It never changes, so midnight doesn't end a
// round.
var opening_days_number = @todays_number

// One long sleep until midnight would wake late on a device that had been suspended.
task follow_the_date {
  loop {
    await sleep(5s)
    @todays_number = number_for(Clock.now())
  }
}

live requested = router.query("country")

live linked_number = if @requested?.to_int() is some(number) {
  CountryNumber.of(number)
} else {
  none
}

pub live number = @linked_number else @opening_days_number
pub live is_todays = @number == @todays_number
pub live is_link_broken = @requested is not none and @linked_number is none

pub live bag_kind: BagKind = if router.query("bag") == "special" { :special } else { :ordinary }

fn address_of(country: Int, kind: BagKind) -> Href {
  if kind == :special { "?country={country}&bag=special" } else { "?country={country}" }
}

pub fn switch_bag() {
  router.push(address_of(@number, if @bag_kind == :special { :ordinary } else { :special }))
}

pub fn go_somewhere_new() {
  var next = @number
  while next == @number { next = 1 + Random.below(99_999) }
  router.push(address_of(next, @bag_kind))
}

pub fn go_to_todays() {
  if not @is_todays { router.push(address_of(@todays_number, @bag_kind)) }
}

// This always names the country, so that it leads to the same one tomorrow.
pub fn link() -> Text {
  "{window.location.origin}{window.location.pathname}{address_of(@number, @bag_kind)}"
}
