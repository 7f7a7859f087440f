// Why a run stops, and what it then exits with.

pub table Problem | exit_code: u8 {
  server          | 1
  usage           | 2
  output          | 3
  storage         | 4
}

pub data Failure { problem: Problem, message: LogLine }
