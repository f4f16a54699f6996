// How dates, prices and a verse's status are put to the reader.
import locale
import ../../src/journey { Usd }
import ../../src/tracking { Status }

pub fn dollars(amount: Usd) -> Text { locale.money(amount, "USD") }

pub fn days(count: Int) -> Text { count.with_noun("day", "days") }

// A deadline falls at a time of day, so it's always given with one.
pub fn deadline(at: Moment) -> Text { locale.date_time(at) }

pub table status_label(status: Status) -> Str {
  :draft         => "Draft"
  :on_offer      => "On offer"
  :out_of_buyers => "Out of buyers"
  :sold          => "Sold"
}
