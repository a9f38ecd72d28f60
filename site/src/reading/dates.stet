// Reads a date as people and banks write it, such as "2026-12-03", "12/3" or "3rd Dec".
import json { Json }
import time { Date }

// What the text of one date says. If `is_swappable`, its month and day are bare numbers that
// may be the other way round, which only the rest of its list can tell.
pub data WrittenDate { year: Int?, month: Int, day: Int, is_swappable: Bool = false }

pub type Order = month_first | day_first
pub Order is Json

const months = [
  "january", "february", "march", "april", "may", "june",
  "july", "august", "september", "october", "november", "december",
]

const separators = ascii_set("-/., ")

pub fn read_date(text: Str) -> WrittenDate? {
  lower = without_time(text.trim()).lower_ascii()
  written = try match lower.split_in(separators).filter(part => not part.is_empty()) {
    [year, month, day] if year.size == 4 and number(year) is some(full_year) => some(WrittenDate {
      year: full_year,
      month: try (month_named(month) else short_number(month)),
      day: try short_number(day),
    })
    [first, second, year] => month_and_day(first, second, try read_year(year), lower.has('.'))

    // Two numbers need a slash or a dash, since "12.03" is an amount.
    [first, second]
      if has_month_name(first, second) or lower.replace("-", "/") == "{first}/{second}" =>
        month_and_day(first, second, none, false)
    else => none
  }

  (low, high) = (min(written.month, written.day), max(written.month, written.day))
  if 1 <= low <= 12 and high <= 31 { written } else { none }
}

fn month_and_day(first: Str, second: Str, year: Int?, has_dots: Bool) -> WrittenDate? {
  if month_named(first) is some(month) {
    return WrittenDate { year, month, day: try ordinal(second) }
  }

  if month_named(second) is some(month) {
    return WrittenDate { year, month, day: try ordinal(first) }
  }

  if has_dots {
    return WrittenDate { year, month: try short_number(second), day: try short_number(first) }
  }

  WrittenDate {
    year,
    month: try short_number(first),
    day: try short_number(second),
    is_swappable: true,
  }
}

// Whether what follows a line's date is its posting date, and not a name such as "7-11".
pub fn is_posting_date(second: Str, first: Str) -> Bool {
  posted = read_date(second) else return false
  if posted.year is not none { return true }

  // "12/04" is written like the start of "12/03/2026", but "24/7" isn't.
  is_too_short = posted.is_swappable and read_date(first)?.year is not none and second.size < 5
  style_of(second) == style_of(first) and not is_too_short
}

type Style = month_then_day | day_then_month | slashes | dashes | other

fn style_of(date: Str) -> Style {
  match date.lower_ascii().split_in(separators).filter(part => not part.is_empty()) {
    [month, ..] if month_named(month) is not none => :month_then_day
    [_, month, ..] if month_named(month) is not none => :day_then_month
    [year, ..] if year.size == 4 => :other
    _ if date.has('/') => :slashes
    _ if date.has('-') => :dashes
    else => :other
  }
}

// A date with no year gets the one that puts it closest to `near`.
pub fn WrittenDate.resolve(self, order: Order, near: Date) -> Date? {
  (month, day) = if @is_swappable and order == :day_first { (@day, @month) } else { (@month, @day) }
  if @year is some(year) { return Date.of(year, month, day) }

  choices = [near.year - 1, near.year, near.year + 1].filter_map(year => Date.of(year, month, day))
  choices.min_by(date => time.days_between(near, date).abs())
}

fn without_time(text: Str) -> Str {
  (before, some(_)) = text.cut(':') else return text
  start = before.bytes.find_last_where(c => c is ' ' | 'T') else return text
  has_hour = before.bytes[start + 1..].all(c => c.is_digit())
  if has_hour { before.first_bytes(start) } else { text }
}

fn has_month_name(first: Str, second: Str) -> Bool {
  month_named(first) is not none or month_named(second) is not none
}

fn month_named(word: Str) -> Int? {
  (try months.find_where(month => word.size >= 3 and month.starts_with(word))) + 1
}

fn read_year(text: Str) -> Int? {
  year = try number(text)
  if text.size == 2 { 2000 + year } else if 1970 <= year < 2200 { year } else { none }
}

fn ordinal(text: Str) -> Int? {
  short_number(text.trim_suffix("st").trim_suffix("nd").trim_suffix("rd").trim_suffix("th"))
}

// A day or a month has two digits at most, so "1,012.05" isn't a date.
fn short_number(text: Str) -> Int? {
  if text.size <= 2 { number(text) } else { none }
}

fn number(text: Str) -> Int? {
  if text.bytes.all(c => c.is_digit()) { text.to_int() } else { none }
}
