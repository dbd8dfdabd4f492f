// dump-split DUMP FOLDER [--size SIZE]
import cli
import error
import io
import settings
import system
import ./flaws { Flaw }
import ./pipeline { Tuning }
import ./splitter { Target }

// Divides a database script into numbered parts that can be loaded one after another.
data Options {
  dump: cli.FileOrDash,  // the script, or - for standard input
  folder: cli.File,      // where the parts go, which has to be new or empty
  size: Text = "64M",    // how much of the script goes in each part, such as 500K or 2G
}

Options is cli.Cli { dump as "DUMP", folder as "FOLDER", size as "-s --size SIZE" }

const exit_refused = 1
const exit_unreadable = 2
const exit_unwritable = 3

fn parse_target(text: Str) -> Target? { Target.of(try settings.SizeBase.binary.parse_size(text)) }

fn report(exit_code: u8, message: Str) -> u8 {
  io.report(exit_code, "dump-split: {system.unquoted_line(message)}")
}

fn main() -> u8 { run(Tuning {}) }

fn run(tuning: Tuning) -> u8 {
  options = cli.read<Options>("dump-split") catch e { return cli.report(e) }
  target = parse_target(options.size) else return cli.report(
    cli.invalid("dump-split", "--size has to be 1 or more bytes, such as 64M")
  )

  summary = pipeline.split(options.dump.path(), options.folder.path(), target, tuning) catch e {
    return match e {
      Flaw(flaw) => report(exit_refused, "{flaw}")
      io.Error(failure) if failure.reason is :changed =>
        report(exit_unreadable, "the dump changed while it was being read")
      io.Error(failure) => report(exit_unreadable, "can't read the dump: {failure}")
      error.Error(failure) =>
        report(exit_unwritable, "can't write the parts: {failure.operator_message()}")
    }
  }

  largest = "{summary.largest_name}, with {summary.largest_size.with_noun("byte", "bytes")}"
  Console.print("Wrote {summary.count.with_noun("part", "parts")}. The largest is {largest}.")
  0
}
