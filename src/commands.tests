// Runs the real command on a simulated machine, for the examples that check all that it prints.
import server/scenarios { CommandResult, run_command, write_file }
import ./main

pub const led_payroll = """
  position,reports_to,team,employee,name
  DM,,Office,1,Dana Fox
  F,DM,Finance,2,Omar Haddad
  P,DM,Payroll,3,Lucie Roy
  P1,P,Payroll,4,Tom Singh
  P2,P,Payroll,5,Mei Chen
  """

pub const vacant_payroll = """
  position,reports_to,team,employee,name
  DM,,Office,1,Dana Fox
  F,DM,Finance,2,Omar Haddad
  P,DM,Payroll,,
  P1,P,Payroll,3,Lucie Roy
  P2,P,Payroll,4,Tom Singh
  P3,P,Payroll,5,Mei Chen
  """

pub fn on_machine(scene: fn()) { scenarios.run(main.main, autostart: false, scene) }

pub fn run_on(positions_file: Str, directory_file: Str, options: Str) -> CommandResult {
  write_file("positions.csv", "{positions_file}\n")
  write_file("directory.csv", "{directory_file}\n")
  run_command("positions.csv directory.csv --on 2027-01-08 {options}")
}

// Returns the result of a run that prints a report. `body` is what follows the headcount.
pub fn reported(exit_code: u8, headcount: Int, body: Str) -> CommandResult {
  heading = "The directory against the personnel system on 2027-01-08\nHeadcount: {headcount}"
  CommandResult { exit_code, stdout: "{heading}\n\n{body}\n" }
}

pub fn refused(problems: [Str]) -> CommandResult {
  lines = problems.map(problem => "orgdiff: directory.csv: {problem}\n")
  CommandResult { exit_code: 2, stderr: lines.join("") }
}
