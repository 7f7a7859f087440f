// Numbered copies of each meter's reports. They're only ever added to.
import error
import io
import ./meter { MeterId }
import ./numbering { ReportNumber }

const extension = ".txt"

fn home(folder: Path, meter: MeterId) -> Path { "{folder}/{meter}.reports" }

pub fn last_number(folder: Path, meter: MeterId) -> ReportNumber {
  numbering.last_in(home(folder, meter), extension)
}

pub fn keep(folder: Path, meter: MeterId, number: ReportNumber, report: Str) {
  // It can't change or remove a file, since `save_new` refuses a name that's taken.
  claim never uses files except [files.read, io.make_folders, io.save_new]

  // A power cut can't take the copy's folder away.
  claim before io.save_new(_, _, _) { io.make_folders(_, true) returned _ }

  copies = home(folder, meter)
  io.make_folders(copies)
  io.save_new(numbering.file(copies, number, extension), report)
}

pub fn read_copy(folder: Path, meter: MeterId, number: ReportNumber) -> List<u8> {
  copies = home(folder, meter)
  io.read(numbering.file(copies, number, extension)) catch io.Error { reason: :missing, .. } {
    fail error.other("there's no such report in {copies}")
  }
}
