// The tests in this folder give the real main some deeds, and compare all that it prints.
import server/scenarios { CommandResult, run_command }
import ../main

// Runs the command on a simulated machine, with the deeds as its standard input.
pub fn run(deeds: Str, arguments: Str = "") -> CommandResult {
  var ran = CommandResult {}
  scenarios.run(main.main, autostart: false, () => { ran = run_command(arguments, input: deeds) })
  ran
}
