// How a run ends. README.md has the same table for the user.

pub table Status | exit_code: u8 {
  healthy        | 0
  repeating      | 1
  wrong_input    | 2  // cli.report gives this code too, for a wrong command line.
  incomplete     | 3
  output_lost    | 4
}
