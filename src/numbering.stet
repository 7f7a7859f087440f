// A report's number: how it's chosen, written, and found in the names of its copy and its snapshot.
import error
import io

// Each meter's reports are numbered from 1.
pub type ReportNumber = distinct Int

// A snapshot whose copy is gone still counts, since that may only have been archived.
pub fn next(last_copy: ReportNumber, last_snapshot: ReportNumber) -> ReportNumber {
  last = Int(max(last_copy, last_snapshot))
  ReportNumber(last.checked_add(1) else fail error.other("there's no number left for it"))
}

pub fn ReportNumber.label(self) -> Text { Int(self).zero_pad(6) }

// Returns none if it isn't all digits, or is too large for any report.
pub fn parse(digits: Str) -> ReportNumber? { ReportNumber(try digits.parse_digits(10)) }

pub fn file(folder: Path, number: ReportNumber, extension: Str) -> Path {
  "{folder}/{name_of(number, extension)}"
}

// Looks only at the names that `file` gives. Returns 0 if there are none.
pub fn last_in(folder: Path, extension: Str) -> ReportNumber {
  names = io.list_names(folder) catch io.Error { reason: :missing, .. } { return 0 }
  highest_number(names, extension)
}

fn name_of(number: ReportNumber, extension: Str) -> Text { "{number.label()}{extension}" }

fn number_of(name: Str, extension: Str) -> ReportNumber? {
  number = try parse(name.trim_suffix(extension))
  if name == name_of(number, extension) { number } else { none }
}

fn highest_number(names: [Text], extension: Str) -> ReportNumber {
  names.filter_map(name => number_of(name, extension)).max() else 0
}
