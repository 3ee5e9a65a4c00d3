// Which country is being played. Its number is in the page's address, so a link shares it.
import browser
import locale
import router
import time
import ./rules/country { CountryNumber }

// This is read once, so that midnight doesn't change the country in the middle of a round.
var today = locale.local_date(Clock.now()) else time.date(Clock.now())

// A day's country has the date for its number, as in 20270108.
live todays_number =
  CountryNumber.of(10_000 * Int(@today.year) + 100 * Int(@today.month) + Int(@today.day)) else 1

live requested = router.query("country")

live linked_number = if @requested?.to_int() is some(number) {
  CountryNumber.of(number)
} else {
  none
}

pub live number = @linked_number else @todays_number
pub live is_todays = @number == @todays_number
pub live is_link_broken = @requested is not none and @linked_number is none

pub fn go_somewhere_new() {
  var next = @number
  while next == @number { next = 1 + Random.below(99_999) }
  router.push("?country={next}")
}

pub fn go_to_todays() {
  if not @is_todays { router.push("?country={@todays_number}") }
}

// This always names the country, so that it leads to the same one tomorrow.
pub fn link() -> Text {
  "{window.location.origin}{window.location.pathname}?country={@number}"
}
