// What the host chooses about a session, as `ptk host` and `ptk serve` take it.
import cli
import ./rotation { Timing }

pub data Launch {
  command: List<Text>,        // the program to share and its arguments, or else $SHELL
  turn: TurnLength = 5m,      // how long a turn lasts if somebody is waiting
  overtime: Allowance = 20s,  // how much longer it may last while its holder is typing
  grace: Allowance = 30s,     // how long a dropped connection keeps its turn or its place
  idle: IdleLimit?,           // end a turn once its holder is idle this long with somebody waiting
  no_guard: Bool,             // only warn of somebody else's half-typed line, and let keys through
}

type TurnLength = Duration where it >= 1s, "has to be at least 1s"
type Allowance = Duration where it >= 0s, "can't be negative"
type IdleLimit = Duration where it >= 5s, "has to be at least 5s"

pub Launch is cli.Cli { command as "PROGRAM" }

pub fn Launch.timing(self) -> Timing {
  Timing { turn: @turn, overtime: @overtime, grace: @grace, idle: @idle }
}

pub fn Launch.command_or_shell(self) -> List<Text> {
  claim not result.is_empty()

  shell: Text = "{Env.get("SHELL") else "sh"}"
  if @command.is_empty() { [shell] } else { @command }
}

// Returns the options that give another process the same choices, apart from the command.
pub fn Launch.options(self) -> List<Text> {
  var options: List<Text> = ["--turn={@turn}", "--overtime={@overtime}", "--grace={@grace}"]
  if @idle is some(limit) { options.push("--idle={limit}") }
  if @no_guard { options.push("--no-guard") }
  options
}
