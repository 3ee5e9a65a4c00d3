// Which country is being played. Its number is in the page's address, so a link shares it.
import browser
import locale
import router
import time
import ./rules/country { CountryNumber }

// A day's country has the date for its number, as in 20270108.
fn number_for(moment: Moment) -> CountryNumber {
  day = locale.local_date(moment) else time.date(moment)
  CountryNumber.of(10_000 * Int(day.year) + 100 * Int(day.month) + Int(day.day)) else 1
}

var todays_number = number_for(Clock.now())

// This is played if the address names no country. It never changes, so midnight doesn't end a
// round.
var opening_days_number = @todays_number

// One long sleep until midnight would wake late on a device that had been suspended.
task follow_the_date {
  loop {
    await sleep(5s)
    @todays_number = number_for(Clock.now())
  }
}

live requested = router.query("country")

live linked_number = if @requested?.to_int() is some(number) {
  CountryNumber.of(number)
} else {
  none
}

pub live number = @linked_number else @opening_days_number
pub live is_todays = @number == @todays_number
pub live is_link_broken = @requested is not none and @linked_number is none

pub fn go_somewhere_new() {
  var next = @number
  while next == @number { next = 1 + Random.below(99_999) }
  router.push("?country={next}")
}

pub fn go_to_todays() {
  if not @is_todays { router.push("?country={@todays_number}") }
}

// This always names the country, so that it leads to the same one tomorrow.
pub fn link() -> Text {
  "{window.location.origin}{window.location.pathname}?country={@number}"
}
