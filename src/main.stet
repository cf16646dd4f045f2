// The command line: reads the arguments, runs a command, and turns failures into exit codes.
import cli
import error
import io
import system
import ./export
import ./files
import ./inspection
import ./intake { SetAside }
import ./packed
import ./planning
import ./profile { Profile }
import ./report
import ./sample
import ./settings { Costs, Settings }
import ./survey { Survey }
import ./zone { Zone }

// No outline becomes a profile without being examined.
claim never uses profile.resample except [intake.examine]
claim never uses packed.pack except [intake.examine]

// Finds the wheels and rails that fit each other badly, and ranks which to repair.
type Command =
  | survey(folder: cli.File, Settings)  // report the bad pairings, and rank the repairs
  | pairs(folder: cli.File, Settings)  // print every pairing's measures as CSV
  | plan(folder: cli.File, Settings, Costs)  // plan the turning and grinding, as CSV
  | inspect(wheel: cli.File, rail: cli.File, Settings)  // show one pairing, shift by shift

  | sample(SampleOptions)  // write a made-up survey to try the other commands on

data SampleOptions {
  out: cli.File,      // the folder to create
  wheels: Size = 24,  // how many wheels
  rails: Size = 10,   // how many rail sections
  seed: Int = 1,      // the same seed gives the same survey
}

Command is cli.Cli
SampleOptions is cli.Cli { out as "--out FOLDER" }

fn report_survey(folder: cli.File, settings: Settings) {
  (measured, set_aside) = files.read_survey(folder.path(), settings, :findings)
  require_pairings(measured, set_aside)
  io.with_stdout(add => add(report.text(measured, set_aside, settings)))
}

fn export_pairs(folder: cli.File, settings: Settings) {
  (measured, set_aside) = files.read_survey(folder.path(), settings, :findings)
  require_pairings(measured, set_aside)
  log_set_aside(set_aside)
  export.print(measured, settings)
}

fn print_plan(folder: cli.File, settings: Settings, costs: Costs) {
  (measured, set_aside) = files.read_survey(folder.path(), settings, :plan)
  require_pairings(measured, set_aside)
  log_set_aside(set_aside)
  printout = planning.printout(measured, set_aside, settings, costs)
  for warning in printout.warnings { Log.line(system.unquoted_line(warning)) }
  io.with_stdout(add => add(printout.csv))
}

fn log_set_aside(set_aside: [SetAside]) {
  for each in set_aside {
    Log.line("set aside {system.unquoted_line("{each.file}: {each.reason.description()}")}")
  }
}

// With nothing to pair, "no bad pairings" would be false comfort.
fn require_pairings(measured: Survey, set_aside: [SetAside]) {
  has_wheels = not measured.wheels.members.is_empty()
  if has_wheels and not measured.rails.members.is_empty() { return }
  log_set_aside(set_aside)
  fail error.other(
    if has_wheels { "there's no complete rail" } else { "there's no complete wheel" }
  )
}

fn inspect(wheel_file: cli.File, rail_file: cli.File, settings: Settings) {
  wheel = complete_profile(wheel_file, settings.zone(:wheel))
  rail = complete_profile(rail_file, settings.zone(:rail))
  io.with_stdout(add => add(inspection.text(wheel, rail, settings)))
}

fn complete_profile(file: cli.File, zone: Zone) -> Profile {
  match files.read_profile(file.path(), zone) {
    :complete(profile) => profile.unpack()
    :refused(reason) => {
      fail error.other("{file} is set aside: {system.unquoted_line(reason.description())}")
    }
  }
}

fn write_sample(options: SampleOptions) {
  folder = options.out.path()
  if io.exists(folder) { fail error.other("{options.out} already exists") }
  io.make_folders("{folder}/wheels")
  io.make_folders("{folder}/rails")
  sample.each_file(options.wheels, options.rails, options.seed, (name, text) => {
    path = folder.inside(name) else panic("a sample's files have plain names")
    io.save(path, text, durable: false)
  })
}

fn run(command: Command) {
  match command {
    :survey(folder, settings) => report_survey(folder, settings)
    :pairs(folder, settings) => export_pairs(folder, settings)
    :plan(folder, settings, costs) => print_plan(folder, settings, costs)
    :inspect(wheel, rail, settings) => inspect(wheel, rail, settings)
    :sample(options) => write_sample(options)
  }
}

fn main() -> u8 {
  command = cli.read<Command>("wheelrail") catch e { return cli.report(e) }
  run(command) catch e { return io.report(1, "wheelrail: {e}") }
  0
}
