// The command line: reads the arguments, runs a command, and turns failures into exit codes.
import cli
import error
import io
import ./sample

// Finds the wheels and rails that fit each other badly, and ranks which to repair.
type Command =
  | sample(SampleOptions)  // write a made-up survey to try the other commands on

data SampleOptions {
  out: cli.File,      // the folder to create
  wheels: Size = 24,  // how many wheels
  rails: Size = 10,   // how many rail sections
  seed: Int = 1,      // the same seed gives the same survey
}

Command is cli.Cli
SampleOptions is cli.Cli { out as "--out FOLDER" }

fn write_sample(options: SampleOptions) {
  folder = options.out.path()
  if io.exists(folder) { fail error.other("{options.out} already exists") }
  io.make_folders("{folder}/wheels")
  io.make_folders("{folder}/rails")
  sample.each_file(options.wheels, options.rails, options.seed, (name, text) => {
    path = folder.inside(name) else panic("a sample's files have plain names")
    io.save(path, text, durable: false)
  })
}

fn run(command: Command) {
  match command {
    :sample(options) => write_sample(options)
  }
}

fn main() -> u8 {
  command = cli.read<Command>("wheelrail") catch e { return cli.report(e) }
  run(command) catch e { return io.report(1, "wheelrail: {e}") }
  0
}
