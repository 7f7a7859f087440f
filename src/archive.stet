// Numbered copies of each meter's reports. They're only ever added to.
import error
import io
import ./meter { MeterId }

fn home(folder: Path, meter: MeterId) -> Path { "{folder}/{meter}.reports" }

// The caller holds the folder's lock, so no other run can take the same number.
pub fn next_number(folder: Path, meter: MeterId) -> Int {
  copies = home(folder, meter)
  names = io.list_names(copies) catch io.Error { reason: :missing, .. } { return 1 }
  highest_number(names).checked_add(1) else fail error.other("{copies} has no number left")
}

pub fn keep(folder: Path, meter: MeterId, number: Int, report: Str) {
  // It can't change or remove a file, since `save_new` refuses a name that's taken.
  claim never uses files except [files.read, io.make_folders, io.save_new]

  // A power cut can't take the copy's folder away.
  claim before io.save_new(_, _, _) { io.make_folders(_, true) returned _ }

  copies = home(folder, meter)
  io.make_folders(copies)
  io.save_new("{copies}/{name_of(number)}", report)
}

pub fn read_copy(folder: Path, meter: MeterId, number: Int) -> List<u8> {
  copies = home(folder, meter)
  io.read("{copies}/{name_of(number)}") catch io.Error { reason: :missing, .. } {
    fail error.other("there's no such report in {copies}")
  }
}

pub fn label(number: Int) -> Text { number.zero_pad(6) }

fn name_of(number: Int) -> Text { "{label(number)}.txt" }

fn number_of(name: Str) -> Int? {
  number = try name.trim_suffix(".txt").parse_digits(10)
  if name == name_of(number) { number } else { none }
}

fn highest_number(names: [Text]) -> Int { names.filter_map(name => number_of(name)).max() else 0 }
