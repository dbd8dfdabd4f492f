// dump-split DUMP FOLDER [--size SIZE] [--limit SIZE] [--label]
import cli
import error
import io
import settings
import system
import ./flaws { Flaw }
import ./pipeline { Tuning }
import ./splitter { PartSize, Sizes }

// Divides a database script into numbered parts that can be loaded one after another.
// In a SIZE, KB, MB, GB, TB and PB are powers of 1,000, in upper or lower case.
// K, Ki, KiB and the like are powers of 1,024.
data Options {
  dump: cli.FileOrDash,  // the script, or - for standard input
  folder: cli.File,      // where the parts go, which has to be new or empty
  // how much of the script goes in each part, such as 500K or 2G (64M if there's no limit)
  size: Text?,
  limit: Text?,  // the most bytes that a part's file may have; a script that can't fit is refused
  label: Bool,   // begin each part with a comment that says where its lines are in the script
}

Options is cli.Cli {
  dump as "DUMP", folder as "FOLDER", size as "-s --size SIZE", limit as "--limit SIZE"
}

const default_target = 64 << 20

const exit_refused = 1
const exit_unreadable = 2
const exit_unwritable = 3

// A unit with an i, such as KiB, is a power of 1,024 in either base.
fn parse_size(text: Str) -> PartSize? {
  base: settings.SizeBase = if text.lower_ascii().ends_with("b") { :decimal } else { :binary }
  PartSize.of(try base.parse_size(text))
}

fn read_size(option: Str, text: Text?) -> PartSize? {
  given = try text
  parse_size(given) else fail cli.invalid(
    "dump-split",
    "{system.unquoted_line(option)} has to be 1 or more bytes, such as 64M",
  )
}

fn Options.sizes(self) -> Sizes {
  (size, limit) = (read_size("--size", @size), read_size("--limit", @limit))

  // A limit alone has no target, so it gets one that no dump reaches.
  target = size else (if limit is none { default_target } else { Size.largest() })
  Sizes { target, limit, has_labels: @label }
}

fn report(exit_code: u8, message: Str) -> u8 {
  io.report(exit_code, "dump-split: {system.unquoted_line(message)}")
}

fn main() -> u8 { run(Tuning {}) }

fn run(tuning: Tuning) -> u8 {
  options = cli.read<Options>("dump-split") catch e { return cli.report(e) }
  sizes = options.sizes() catch e { return cli.report(e) }
  summary = pipeline.split(options.dump.path(), options.folder.path(), sizes, tuning) catch e {
    return match e {
      Flaw(flaw) => report(exit_refused, "{flaw}")
      io.Error(failure) if failure.reason is :changed =>
        report(exit_unreadable, "the dump changed while it was being read")
      io.Error(failure) => report(exit_unreadable, "can't read the dump: {failure}")
      error.Error(failure) =>
        report(exit_unwritable, "can't write the parts: {failure.operator_message()}")
    }
  }

  largest = "{summary.largest_name}, with {summary.largest_size.with_noun("byte", "bytes")}"
  Console.print("Wrote {summary.count.with_noun("part", "parts")}. The largest is {largest}.")
  0
}
