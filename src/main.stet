// drain run CHAIN
//
// Supervises a chain of programs, and shuts it down stage by stage before a deadline.
import cli
import io
import settings
import ./chain { ChainFile }

// Shuts down a chain of programs, stage by stage, before the battery dies.
type Action =
  | run(chain: cli.File)  // launch a chain, and supervise it until it has stopped

Action is cli.Cli

const could_not_start: u8 = 2

fn load_chain_file() -> ChainFile {
  settings.load(() => {
    :run(file) = cli.given<Action>()
    settings.read_json<ChainFile>(file.path())
  })
}

fn run() -> u8 {
  file = load_chain_file() catch e { return io.report(could_not_start, "drain: {e}") }
  plan = file.chain() catch e { return io.report(could_not_start, "drain: {e}") }
  Console.print(plan.stages.map(stage => stage.name).join(" | "))
  0
}

fn main() -> u8 {
  action = cli.read<Action>("drain") catch e { return cli.report(e) }
  match action {
    :run(_) => run()
  }
}
