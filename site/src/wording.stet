// How dates, prices and a verse's status are put to the reader.
import locale
import ../../src/journey { Usd }
import ../../src/tracking { Status }

pub fn dollars(amount: Usd) -> Text { locale.money(amount, "USD") }

pub fn days(count: Int) -> Text { count.with_noun("day", "days") }

pub fn verses(count: Int) -> Text { count.with_noun("verse", "verses") }

// A deadline falls at a time of day, so it's always given with one.
pub fn deadline(at: Moment) -> Text { locale.date_time(at) }

// This rounds down, so that nobody thinks that they have longer than they do.
pub fn time_left(left: Duration) -> Text {
  (whole_days, hours, minutes) = (left / 24h, left / 1h % 24, left / 1m % 60)
  if whole_days > 0 and hours > 0 {
    "{days(whole_days)}, {hours.with_noun("hour", "hours")} left"
  } else if whole_days > 0 {
    "{days(whole_days)} left"
  } else if hours > 0 {
    "{hours.with_noun("hour", "hours")} left"
  } else if minutes > 0 {
    "{minutes.with_noun("minute", "minutes")} left"
  } else {
    "Ending now"
  }
}

expect time_left(49h + 59m) == "2 days, 1 hour left"
expect time_left(24h + 59m) == "1 day left"
expect time_left(24h - 1s) == "23 hours left"
expect time_left(61s) == "1 minute left"
expect time_left(each(59s, -25h)) == "Ending now"

pub table status_label(status: Status) -> Str {
  :draft         => "Draft"
  :on_offer      => "On offer"
  :out_of_buyers => "Out of buyers"
  :sold          => "Sold"
}
