// Numbered copies of each meter's reports. They're only ever added to.
import error
import io
import ./meter { MeterId }

const extension = ".txt"

fn home(folder: Path, meter: MeterId) -> Path { "{folder}/{meter}.reports" }

pub fn last_number(folder: Path, meter: MeterId) -> Int {
  highest_number_in(home(folder, meter), extension)
}

pub fn keep(folder: Path, meter: MeterId, number: Int, report: Str) {
  // It can't change or remove a file, since `save_new` refuses a name that's taken.
  claim never uses files except [files.read, io.make_folders, io.save_new]

  // A power cut can't take the copy's folder away.
  claim before io.save_new(_, _, _) { io.make_folders(_, true) returned _ }

  copies = home(folder, meter)
  io.make_folders(copies)
  io.save_new("{copies}/{name_of(number, extension)}", report)
}

pub fn read_copy(folder: Path, meter: MeterId, number: Int) -> List<u8> {
  copies = home(folder, meter)
  io.read("{copies}/{name_of(number, extension)}") catch io.Error { reason: :missing, .. } {
    fail error.other("there's no such report in {copies}")
  }
}

pub fn label(number: Int) -> Text { number.zero_pad(6) }

fn name_of(number: Int, suffix: Str) -> Text { "{label(number)}{suffix}" }

fn number_of(name: Str, suffix: Str) -> Int? {
  number = try name.trim_suffix(suffix).parse_digits(10)
  if name == name_of(number, suffix) { number } else { none }
}

fn highest_number(names: [Text], suffix: Str) -> Int {
  names.filter_map(name => number_of(name, suffix)).max() else 0
}

// Looks at the files whose names are a report's label and this suffix. Returns 0 if there are none.
pub fn highest_number_in(folder: Path, suffix: Str) -> Int {
  names = io.list_names(folder) catch io.Error { reason: :missing, .. } { return 0 }
  highest_number(names, suffix)
}
