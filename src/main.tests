// These tests run the real main on a simulated machine.
import file_details
import random
import server/scenarios {
  CommandResult, check_all_or_nothing, check_concurrent, main_host, read_file, run_command,
  set_disk_fault, start_command, wait, wait_for, write_file,
}
import sim
import ./limits
import ./loader
import ./samples

// ## Helpers

const sample = "drop a;\ndrop ';';\n"

fn with_tool(scene: fn()) {
  scenarios.run(main, autostart: false, files: [("dump", sample), ("other", "a;b;c;")], scene)
}

// It treats a few bytes as main treats megabytes.
fn small_main() -> u8 {
  run(Tuning { block_size: 33, sync_step: 1, max_backlog_memory: 20 })
}

fn with_small_tool(scene: fn()) {
  long = "insert t values {"('some text'),".repeat(6)}(1);"
  scenarios.run(small_main, autostart: false, files: [("dump", long), ("other", sample)], scene)
}

fn with_moving_work(scene: fn()) {
  with_small_tool(() => {
    write_file("work", "{"drop a;".repeat(5)}begin;{"drop b;".repeat(15)}commit;")
    scene()
  })
}

// Splits the dump into out/.
fn split_with(dump: Str, options: Str) -> CommandResult {
  write_file("dump.sql", dump)
  run_command("dump.sql out {options}")
}

// `largest` is the number of the largest part, which has `size` bytes.
fn success(count: Int, largest: Int, size: Int) -> CommandResult {
  parts = if count == 1 { "1 part" } else { "{count} parts" }
  name = part_name(largest)
  CommandResult {
    stdout: "Wrote {parts}. The largest is {name}, with {size.with_commas()} bytes.\n",
  }
}

expect success(1, 1, 1000).stdout
  == "Wrote 1 part. The largest is part-000001.sql, with 1,000 bytes.\n"

fn failure(exit_code: u8, message: Str) -> CommandResult {
  CommandResult { exit_code, stderr: "dump-split: {message}\n" }
}

fn part_name(number: Int) -> Text { "part-{number.zero_pad(6)}.sql" }

// The parts that are anywhere on the disk, even in a hidden folder, in the order of their names.
fn part_paths() -> List<Text> {
  main_host().edit_disk(disk => disk.files.keys().filter(path => path.contains("/part-"))).sorted()
}

// Reads those parts, which all have to be in out/, and numbered from 1.
fn written_parts() -> List<Text> {
  paths = part_paths()
  expect paths == List.filled_by(paths.size, i => "out/{part_name(i + 1)}")
  paths.map(path => read_file(path) else panic("it was just listed"))
}

// The command reads the file named random, or standard input.
fn check_files(dump: Str, command: Str, expected: limits.Expected) {
  with_small_tool(() => {
    write_file("random", dump)
    outcome = run_command(command, input: dump)
    expect written_parts() == expected.parts.map(part => part.utf8_lossy())
    expect if expected.refusal is some(reason) {
      outcome == failure(1, reason)
    } else {
      outcome.exit_code == 0
    }
  })
}

type Tampering = removal | renaming | shortening | lengthening

// Does to a file what another program might.
fn tamper(name: Str, how: Tampering) {
  main_host()
    .run_function(
      () => {
        path = system.any_path(name)
        match how {
          :removal => io.remove_tree(path)
          :renaming => io.rename(path, "moved")
          :shortening => io.open_to_write(path).resize(1)
          :lengthening => io.open_to_write(path).add("x")
        }
      } catch e {
        panic("{e}")
      }
    )
}

// Runs the command once for each of its file operations, and calls `interfere` with that one's
// number just before it. `check` gets the run's outcome, what `interfere` returned, and the number.
// Returns the outcome of the last run, which was left alone unless `interfere` returned `until`.
fn pause_at_each_file_operation<T: Equal + Copy>(
  command: Str,
  prepare: fn(),
  interfere: concurrent fn(Int) -> T,
  check: fn(CommandResult, T, Int),
  until: T? = none,
) -> CommandResult {
  for operation in 1..1000 {
    prepare()
    (outcome, paused) = sim.pause_at_file_operation(
      operation,
      1m,
      () => run_command(command),
      _ => interfere(operation),
    )
    seen = paused else return outcome
    check(outcome, seen, operation)
    if until == seen { return outcome }
  }

  panic("a run has fewer file operations than that")
}

// ## Writing parts

test "it writes numbered parts, and names the largest" with scenarios {
  with_tool(() => {
    expect run_command("dump out --size 1")
      == CommandResult { stdout: "Wrote 2 parts. The largest is part-000002.sql, with 10 bytes.\n" }
    expect read_file("out/part-000001.sql") == "drop a;\n"
    expect read_file("out/part-000002.sql") == "drop ';';\n"
  })
}

test "it reads standard input, and an empty dump has one empty part" with scenarios {
  with_tool(() => {
    expect run_command("- out", input: sample).exit_code == 0
    expect read_file("out/part-000001.sql") == sample
    expect run_command("- empty") == success(1, 1, 0)
  })
}

test "a procedure stays whole, whatever its comments, strings and blocks hold" with scenarios {
  procedure = "CREATE PROCEDURE p() BEGIN /* a; /* END; */ b; */ IF x THEN CASE y WHEN 1 THEN "
    + "CALL q('it\\'s; END;'); END CASE; END IF; END;\n"
  with_tool(() => {
    expect split_with("{procedure}CALL p();\n", "-s 1") == success(2, 1, 125)
    expect written_parts() == [procedure, "CALL p();\n"]
  })
}

test "settings are repeated in the order they were last set, even if rolled back" with scenarios {
  last = "CALL the_last_and_longest_statement_of_all();\n"
  dump = "SET a = 1;\nSET b = 2;\nBEGIN;\nSET A = 333;\nROLLBACK;\n{last}"
  with_tool(() => {
    expect split_with(dump, "--size 1") == success(4, 4, 70)
    expect written_parts()[3] == "SET b = 2;\nSET A = 333;\n{last}"
  })
}

test "a part is copied whole, wherever it ends in a block" with scenarios {
  // The statement has 256 KiB and a few bytes more or less.
  long = "a '{"x".repeat((256 << 10) - 5 + each(-41, -9, -8, -7, 0, 1, 24, 25, 26, 33))}';"
  with_tool(() => {
    write_file("long", "use d;  " + long + long + long)
    expect run_command("long out --size 300K").exit_code == 0
    expect read_file("out/part-000001.sql") == "use d;  " + long + long
    expect read_file("out/part-000002.sql") == "use d;\n" + long
    expect run_command("long small --size 1K").exit_code == 0
    expect read_file("small/part-000001.sql") == "use d;  " + long
    expect read_file("small/part-000002.sql") == "use d;\n" + long
    expect read_file("small/part-000003.sql") == "use d;\n" + long
  })
}

// The proofs stop at the blocks that the reader sends, so this follows them into the files.
test "the files of a random dump load as the dump does" (seed: u32) with scenarios {
  var rng = random.new(seed)
  dump = samples.valid_dump(edit rng)
  command = "{["random", "-"][rng.below(2)]} out -s {1 + rng.below(300)}"
  with_small_tool(() => {
    write_file("random", dump)
    outcome = run_command(command, input: dump)
    parts = written_parts()
    expect outcome.exit_code == 0 and outcome.stdout.starts_with("Wrote {parts.size} part")
    expect parts.flat_map(part => loader.load(part).effects) == loader.load(dump).effects
  })
}

// ## Options and units

test "a missing dump or a bad size exits with 2" with scenarios {
  with_tool(() => {
    expect run_command("x out") == failure(2, "can't read the dump: \"x\": no such file or folder")
    refused = run_command("dump out --size {each("0", "lots", "1.5")}")
    expect refused.exit_code == 2 and refused.stderr.contains("--size has to be 1 or more bytes")
  })
}

test "a bad limit exits with 2" with scenarios {
  with_tool(() => {
    refused = split_with("a;\n", "--limit {each("0", "lots", "1.5")}")
    expect refused.exit_code == 2 and refused.stderr.contains("--limit has to be 1 or more bytes")
  })
}

test parse_size {
  "1"    => 1
  "500K" => 512_000
  "2g"   => 2_147_483_648
  "-1"   => none
}

test "every unit has its size, in any case" {
  (prefix, power) = each(("k", 1), ("m", 2), ("g", 3), ("t", 4), ("p", 5))
  (suffix, base) = each(("b", 1000), ("", 1024), ("i", 1024), ("ib", 1024))
  unit = each(prefix, prefix.upper_ascii()) + each(suffix, suffix.upper_ascii())
  expect parse_size("3{each("", " ")}{unit}") == 3 * base.pow(power)
}

fn calls(count: Size) -> Text { "CALL x();\n".repeat(count) }

test "a KB has 1,000 bytes, in a limit or a size" with scenarios {
  with_tool(() => {
    expect split_with(calls(150), "--limit 1KB") == success(2, 1, 1000)
    expect run_command("- half --size 0.5kb", input: calls(150)) == success(3, 1, 500)
  })
}

test "a K or a KiB has 1,024 bytes, even for a folder with a long name" with scenarios {
  with_tool(() => {
    expect run_command("- {"p".repeat(250)} --size 1KiB --limit 1K", input: calls(200))
      == success(2, 1, 1020)
  })
}

// ## Inserts

test "INSERT IGNORE INTO is broken between rows" with scenarios {
  with_tool(() => {
    expect split_with("INSERT IGNORE INTO t VALUES (1),(2),(3);\n", "--size 1") == success(3, 1, 33)
    expect read_file("out/part-000001.sql") == "INSERT IGNORE INTO t VALUES (1);\n"
    expect read_file("out/part-000002.sql") == "INSERT IGNORE INTO t VALUES(2);\n"
    expect read_file("out/part-000003.sql") == "INSERT IGNORE INTO t VALUES(3);\n"
  })
}

test "so are INSERT OR IGNORE INTO, INSERT OR REPLACE INTO and REPLACE INTO" with scenarios {
  dump = "USE shop;\ninsert or ignore into a values (1),(2);\n"
    + "INSERT OR /* ; */ REPLACE\nINTO b VALUES (3),(4);\n"
    + "DELIMITER $$\nREPLACE INTO `c d` (id, note) VALUES (5,'a'), (6,'x$$y')$$\n"
  with_tool(() => {
    expect split_with(dump, "--size 1") == success(8, 7, 83)
    expect read_file("out/part-000008.sql")
      == "USE shop;\nDELIMITER $$\nREPLACE INTO `c d` (id, note) VALUES (6,'x$$y')$$\n"
  })
}

test "an insert is kept whole in a transaction, or if it has any other opening" with scenarios {
  dump = "BEGIN;\nREPLACE INTO t VALUES (1),(2);\nCOMMIT;\n"
    + "INSERT OVERWRITE INTO t VALUES (3),(4);\nINSERT OR ABORT INTO t VALUES (5),(6);\n"
    + "INSERT IGNORE t VALUES (7),(8);\nREPLACE t VALUES (9),(10);\n"
    + "REPLACE INTO t SELECT a, b FROM u;\n"
  with_tool(() => { expect split_with(dump, "--size 1") == success(6, 1, 46) })
}

test "a no-break space hides a setting, and an odd name keeps an insert whole" with scenarios {
  whole: List<Text> = [
    "USE\u{a0}other;\n",
    "INSERT INTO t$1 VALUES (1),(2);\n",
    "INSERT INTO [t] VALUES (1),(2);\n",
  ]

  dump = "USE a;\n{whole.join("")}INSERT INTO a.b VALUES (1),(2);\n"
  broken: List<Text> = ["INSERT INTO a.b VALUES (1);\n", "INSERT INTO a.b VALUES(2);\n"]
  with_tool(() => {
    expect split_with(dump, "--size 1") == success(6, 3, 39)
    expect written_parts()[1..] == (whole + broken).map(share => "USE a;\n{share}")
  })
}

test "nothing can follow the rows of an INSERT IGNORE INTO" with scenarios {
  dump = "a;\nINSERT IGNORE INTO t VALUES (1),(2) ON DUPLICATE KEY UPDATE a = 1;\n"
  reason = "only rows with commas between them can follow an insert's VALUES"
  with_tool(() => {
    expect split_with(dump, "--size 1") == failure(1, "line 2, byte 40: {reason}")
    expect part_paths() == []
  })
}

// ## Settings and transactions that could go unseen

test "under another terminator, a semicolon can't hide a setting or a transaction" with scenarios {
  (statements, position) = each(
    ("a; SET b = 1$$ c$$", "line 2, byte 17"),
    ("a; BEGIN$$ c$$ d; COMMIT$$", "line 2, byte 22"),
    ("a;\nBEGIN$$\nc$$\nd; COMMIT$$\n", "line 3, byte 22"),
    (
      "DROP PROCEDURE p; -- the old one\nSET b = 1;\nCREATE PROCEDURE p() BEGIN a; END$$\n"
        + "DELIMITER ;\nINSERT INTO t VALUES (1);\n",
      "line 3, byte 47",
    ),
  )

  reason = "end the statement before this setting or transaction with the terminator"
  with_tool(() => {
    expect split_with("DELIMITER $$\n{statements}", "--size 1")
      == failure(1, "{position}: {reason}")
    expect part_paths() == []
  })
}

test "two unquoted columns can't hide a setting" with scenarios {
  (dump, position) = each(
    ("UPDATE t SET begin = 1; SET a = 2; UPDATE t SET end = 2; X;", "line 1, byte 20"),
    ("a;\nUPDATE t SET begin = 1;\nSET a = 2;\nUPDATE t SET end = 2;\nX;\n", "line 2, byte 23"),
  )

  reason = "quote the name before this =, or it would be read as BEGIN or CASE"
  with_tool(() => {
    expect split_with(dump, "--size 1") == failure(1, "{position}: {reason}")
    expect part_paths() == []
  })
}

test "names, blocks and semicolons that hide nothing are accepted" with scenarios {
  dump = "SET begin = 1;\nUPDATE t SET `begin` = 1, `case` = 2;\nDELIMITER $$\nDROP PROCEDURE p;\n"
    + "CREATE PROCEDURE p() BEGIN a; SET begin = 2; START TRANSACTION; COMMIT; END;$$\n"
    + "b; BEGIN c; END$$\nUPDATE t SET a = '; SET b = 1'$$\n"
  with_tool(() => { expect split_with(dump, "--size 1") == success(6, 4, 138) })
}

test "a COMMIT that names its transaction doesn't end it" with scenarios {
  with_tool(() => {
    expect split_with("CALL a();\nSTART TRANSACTION;\nCALL b();\nCOMMIT TRANSACTION t;\n", "")
      == failure(1, "line 2, byte 11: this transaction has no COMMIT or ROLLBACK")
    expect part_paths() == []
  })
}

test "a savepoint is refused outside a transaction, or behind a semicolon" with scenarios {
  outside = "open a transaction first, or this savepoint could be cut off from its statements"
  hidden = "end the statement before this setting or transaction with the terminator"
  (dump, reason) = each(
    (
      "CREATE TABLE t (a INT);\nSAVEPOINT s;\nINSERT INTO t VALUES (1),(2),(3),(4);\nRELEASE s;\n",
      "line 2, byte 25: {outside}",
    ),
    ("BEGIN;\nSAVEPOINT s;\nCOMMIT;\nSavepoint s;\na;\n", "line 4, byte 29: {outside}"),
    ("DELIMITER $$\nBEGIN$$\na; /* next */ savepoint s$$\nCOMMIT$$\n", "line 3, byte 36: {hidden}"),
  )

  with_tool(() => {
    expect split_with(dump, "--size {each(64, 1)}") == failure(1, reason)
    expect part_paths() == []
  })
}

test "a savepoint is accepted in a transaction or a block, and as a name" with scenarios {
  work = "BEGIN;\nSAVEPOINT s;\nINSERT INTO t VALUES (1),(2);\nRELEASE SAVEPOINT s;\nCOMMIT;\n"
  rest = "CREATE PROCEDURE p() BEGIN a; SAVEPOINT s; END;\n"
    + "SET savepoint = 1;\nINSERT INTO savepoint VALUES (3),(4);\n"
  with_tool(() => {
    expect split_with(work + rest, "--size 1") == success(5, 1, 79)
    parts = written_parts()
    expect parts[0] == work
    expect parts[4] == "SET savepoint = 1;\nINSERT INTO savepoint VALUES(4);\n"
  })
}

// ## The limit

const seven_rows = "USE shop;\nINSERT INTO t VALUES (1),(2),(3),(4),(5),(6),(7);\n"
const short_work = "a;\nb;\nBEGIN;\nINSERT INTO t VALUES (1),(2);\nCOMMIT;\nc;\nd;\ne;\nf;\ng;\n"

test "a part may have exactly as many bytes as the limit" with scenarios {
  with_tool(() => {
    expect split_with(seven_rows, "--limit 44") == success(3, 1, 44)
    expect written_parts() == [
      "USE shop;\nINSERT INTO t VALUES (1),(2),(3);\n",
      "USE shop;\nINSERT INTO t VALUES(4),(5),(6);\n",
      "USE shop;\nINSERT INTO t VALUES(7);\n",
    ]
  })
}

test "a row that would overflow moves to the next part" with scenarios {
  with_tool(() => {
    expect split_with(seven_rows, "--limit 43") == success(3, 2, 43)
    expect written_parts() == [" (1),(2)", "(3),(4),(5)", "(6),(7)"].map(
      rows => "USE shop;\nINSERT INTO t VALUES{rows};\n"
    )
  })
}

test "a transaction moves whole, even from a part that hasn't reached the target" with scenarios {
  with_tool(() => {
    expect split_with(short_work, "--size 8 --limit 46") == success(4, 2, 45)
    expect written_parts() == [
      "a;\nb;\n",
      "BEGIN;\nINSERT INTO t VALUES (1),(2);\nCOMMIT;\n",
      "c;\nd;\ne;\n",
      "f;\ng;\n",
    ]
  })
}

test "a transaction or a row that fits in no part leaves no parts" with scenarios {
  long_row = "SET currency = 'EUR';\nINSERT INTO t VALUES\n"
    + "  (1,'a'),\n  (2,'a long note; it is too long'),\n  (3,'c');\n"
  (dump, limit, reason) = each(
    (copy short_work, 44, "line 3, byte 7: this needs a part of 45 bytes"),
    (long_row, 70, "line 4, byte 57: this needs a part of 80 bytes"),
  )

  with_tool(() => {
    expect split_with(dump, "--limit {limit}") == failure(1, "{reason}, which is over the limit")
    expect part_paths() == []
  })
}

test "the limit counts the terminator and its DELIMITER lines" with scenarios {
  start = "SET a = 1;\nDELIMITER $$\nREPLACE INTO t VALUES"
  dump = "{start} (1),(2),(3),(4),(5),(6),(7),(8)$$\nDELIMITER ;\nx;\n"
  with_tool(() => {
    expect run_command("- out --limit 69", input: dump) == success(5, 1, 69)
    expect written_parts() == [
      "{start} (1),(2)$$\n\nDELIMITER ;\n",
      "{start}(3),(4)$$\n\nDELIMITER ;\n",
      "{start}(5),(6)$$\n\nDELIMITER ;\n",
      "{start}(7),(8)$$\nDELIMITER ;\n",
      "SET a = 1;\nx;\n",
    ]
  })
}

test "a dump that fits the limit is one part, though no earlier cut would fit" with scenarios {
  dump = "DELIMITER $$\nCALL first()$$b$$c$$"
  with_tool(() => {
    expect split_with(dump, "--limit 33") == success(1, 1, 33)
    expect written_parts() == [dump]
  })
}

test "a transaction that moves has the settings from before it" with scenarios {
  dump = "SET a = 1;\nCALL first();\nBEGIN;\nSET a = 2;\nCOMMIT;\nCALL second();\n"
  with_tool(() => {
    expect split_with(dump, "--size 1K --limit 45") == success(3, 2, 37)
    expect written_parts() == [
      "SET a = 1;\nCALL first();\n",
      "SET a = 1;\nBEGIN;\nSET a = 2;\nCOMMIT;\n",
      "SET a = 2;\nCALL second();\n",
    ]
  })
}

// What's held back goes through the scratch file here, once it has over 20 bytes.
test "the files of a random dump are those that a limit's rules give" (seed: u32) with scenarios {
  var rng = random.new(seed)
  dump = if rng.below(2) == 0 { samples.valid_dump(edit rng) } else { samples.dense_dump(edit rng) }
  (target, limit) = (1 + rng.below(2 * dump.size + 1), 1 + rng.below(dump.size + 60))
  command = "{["random", "-"][rng.below(2)]} out -s {target} --limit {limit}"
  check_files(dump, command, limits.expected(dump, target, limit))
}

// A power cut can bring back part of a killed run's hidden folder, which then isn't removed.
test "a scratch file that an earlier run left isn't in the way" with scenarios {
  with_moving_work(() => {
    write_file(".partial-tree-of-out/.partial-tree-0/scratch", "stale")
    expect run_command("work out --limit 120") == success(2, 2, 118)
  })
}

test "a folder with a long name has a place for a scratch file" with scenarios {
  with_moving_work(() => {
    expect run_command("work {"p".repeat(250)} --limit 120") == success(2, 2, 118)
  })
}

// ## Labels

fn label(part: Int, here: Int, there: Int) -> Text {
  "-- part {part}: line {here} here is line {there} of the dump\n"
}

test "after a cut before a statement, a label has the line of its first word" with scenarios {
  dump = "USE shop;\nCALL a();\n\n-- next\nCALL b();\n"
  with_tool(() => {
    expect split_with(dump, "--size 15 --label") == success(2, 1, 74)
    expect written_parts() == [
      "-- part 1: line 2 here is line 1 of the dump\nUSE shop;\nCALL a();\n\n-- next\n",
      "-- part 2: line 3 here is line 5 of the dump\nUSE shop;\nCALL b();\n",
    ]
  })
}

test "after a cut between rows, a label has the line of the comma" with scenarios {
  dump = "SET a = 1;\n\nINSERT INTO t\nVALUES\n(1),\n(2),\n(3,'x\ny'),\n(4);\n"
  with_tool(() => {
    expect split_with(dump, "--size 28 --label") == success(2, 2, 98)
    expect written_parts()[1]
      == label(2, 4, 5) + "SET a = 1;\nINSERT INTO t\nVALUES\n(2),\n(3,'x\ny'),\n(4);\n"
  })
}

test "a label counts every line feed, and no carriage return" with scenarios {
  dump = "SET note = 'a\nb';\r\nDELIMITER $$\r\nCALL a()$$\rCALL b()$$\r\nCALL c()$$\r\n"
  with_tool(() => {
    expect run_command("- out --size 22 --label", input: dump) == success(3, 2, 112)
    parts = written_parts()
    expect parts[1].starts_with(label(2, 5, 4)) and parts[2].starts_with(label(3, 5, 5))
  })
}

test "a label's numbers have no commas or padding" with scenarios {
  rows = List.filled_by(1150, i => "({1000 + i}),\n").join("")
  with_tool(() => {
    expect split_with("{"a;\n".repeat(9)}INSERT INTO t VALUES\n{rows}(0);\n", "--size 700 --label")
      == success(14, 13, 774)

    expect written_parts()[12].starts_with(label(13, 2, 1060))
  })
}

test "settings from one line of the dump each take a line of the part" with scenarios {
  settings = "a b c d e f g h".words().map(name => "SET {name} = 1; ").join("")
  with_tool(() => {
    expect split_with("{settings}CALL a();\n", "--size 88 --label") == success(2, 2, 144)
    expect written_parts()[1].starts_with(label(2, 10, 1))
  })
}

test "a byte order mark stays ahead of the label" with scenarios {
  with_tool(() => {
    expect split_with("\u{feff}CALL a();\nb;\n", "--size 5 --label") == success(2, 1, 58)
    expect written_parts() == ["\u{feff}{label(1, 2, 1)}CALL a();\n", "{label(2, 2, 2)}b;\n"]
  })
}

test "an empty dump's part has just its label" with scenarios {
  with_tool(() => {
    expect split_with("", "--label") == success(1, 1, 45)
    expect written_parts() == [label(1, 2, 1)]
  })
}

test "with labels, a refusal has the dump's own line and byte" with scenarios {
  with_tool(() => {
    expect split_with("a;\nb;\nCALL c('open;\n", "--size 1 --label")
      == failure(1, "line 3, byte 7: a quote in this statement is never closed")
  })
}

test "a row that moves under a limit is labeled with its comma's line" with scenarios {
  dump = "USE shop;\nINSERT INTO t VALUES\n(1),\n(2),\n(3,'a note; of\ntwo lines'),\n(4);\n"
  with_tool(() => {
    expect run_command("- out --label --limit 104", input: dump) == success(3, 2, 104)
    expect written_parts()[1]
      == label(2, 3, 4) + "USE shop;\nINSERT INTO t VALUES\n(3,'a note; of\ntwo lines');\n"
  })
}

test "a tenth part whose label doesn't fit takes the other nine with it" with scenarios {
  with_tool(() => {
    expect split_with("a;".repeat(10), "--label --limit 47")
      == failure(1, "line 1, byte 19: this needs a part of 48 bytes, which is over the limit")
    expect part_paths() == []
  })
}

test "a label that's over the limit by itself leaves no parts" with scenarios {
  with_tool(() => {
    expect split_with("", "--label --limit 44")
      == failure(1, "line 1, byte 1: this needs a part of 45 bytes, which is over the limit")
    expect part_paths() == []
  })
}

// A label is longer than a block here.
test "the files of a random dump have the labels that the rules give" (seed: u32) with scenarios {
  var rng = random.new(seed)
  text = if rng.below(2) == 0 { samples.valid_dump(edit rng) } else { samples.dense_dump(edit rng) }
  dump = ["", "\u{feff}"][rng.below(2)] + text
  target = 1 + rng.below(2 * dump.size + 1)
  limit: Size? = if rng.below(3) == 0 { none } else { 1 + rng.below(dump.size + 110) }
  options = "-s {target} --label" + (limit.map(most => " --limit {most}") else "")
  expected = limits.expected(dump, target, limit else Size.largest(), has_labels: true)
  check_files(dump, "{["random", "-"][rng.below(2)]} out {options}", expected)
}

// ## All of the parts or none

test "a damaged dump leaves no parts" with scenarios {
  with_tool(() => {
    expect run_command("- out -s 1", input: "a;\nb;\nc")
      == failure(1, "line 3, byte 7: the dump ends before this statement's terminator")
    expect part_paths() == []
  })
}

test "nothing is overwritten" with scenarios {
  with_tool(() => {
    expect run_command("dump out").exit_code == 0
    expect run_command("other out") == failure(3, "can't write the parts: out: it already exists")
    expect run_command("dump dump") == failure(3, "can't write the parts: dump: it already exists")
    expect read_file("out/part-000001.sql") == sample and read_file("dump") == sample
  })
}

test "a folder that holds any other file is left as it was" with scenarios {
  with_tool(() => {
    write_file("out/keep.txt", "mine\n")
    expect split_with("a;\n", "") == failure(3, "can't write the parts: out: it already exists")
    expect read_file("out/keep.txt") == "mine\n" and part_paths() == []
  })
}

test "whatever fails, there are all of the parts or none" with scenarios {
  with_tool(() => check_all_or_nothing("dump out -s 1"))
}

test "whatever fails while parts are synced early, there are all or none" with scenarios {
  with_small_tool(() => check_all_or_nothing("dump out -s 50"))
}

test "whatever fails while a transaction moves, there are all of the parts or none" with scenarios {
  with_moving_work(() => check_all_or_nothing("work out --limit 120"))
}

test "two runs never mix their parts in one folder" with scenarios {
  with_tool(() => check_concurrent("dump out -s 1", "other out -s 1", busy: ["busy"]))
}

test "two runs that sync early never mix their parts" with scenarios {
  with_small_tool(() => check_concurrent("dump out -s 50", "other out -s 1", busy: ["busy"]))
}

test "two runs that use scratch files never mix their parts" with scenarios {
  with_moving_work(() => check_concurrent("work out --limit 120", "work out --limit 140", busy: [
    "busy",
  ]))
}

// ## A dump that changes during a run

// Writes the file named live again, a second later.
fn change_live(dump: Str) {
  main_host().edit_disk(disk => { disk.time += 1_000_000_000 })
  write_file("live", dump)
}

test "however and whenever a dump changes while it's read, there are no parts" with scenarios {
  // It's a small file or a large one, and its last statement may not be all there yet.
  dump = each("a;", "drop a;").repeat(7) + each("z;", "z")
  start = dump[..dump.size - 2]
  later = each(dump + ";", "{start}y;", "{start});", copy dump[..2], copy dump)
  with_small_tool(() => {
    write_file("live", later)
    on_later = run_command("live later -s 1")
    write_file("live", dump)
    on_first = run_command("live first -s 1")
    earlier_parts = part_paths().size
    var begun: Int = 0
    undisturbed = pause_at_each_file_operation(
      "live out -s 1",
      prepare: () => {
        write_file("live", dump)
        tamper("out", :removal)
      },
      interfere: _ => {
        change_live(later)
        part_paths().size - earlier_parts
      },
      check: (outcome, parts_seen, _) => {
        begun = max(begun, parts_seen)  // A refused run ends by removing its parts.
        if outcome == failure(2, "the dump changed while it was being read") {
          expect part_paths().size == earlier_parts
        } else if begun == 0 {
          expect outcome == on_later  // It wasn't open yet.
        } else {
          expect begun >= 5 and outcome == on_first  // The reader is at most three parts ahead.
        }
      },
    )

    expect undisturbed == on_first
  })
}

test "a change to the dump is reported ahead of a part that can't fit" with scenarios {
  dump = "{"drop a;".repeat(9)}drop {"b".repeat(99)};"
  refusal = failure(1, "line 1, byte 64: this needs a part of 105 bytes, which is over the limit")
  with_small_tool(() => {
    var changes_seen = 0
    undisturbed = pause_at_each_file_operation(
      "live out --limit 7",
      prepare: () => write_file("live", dump),
      interfere: _ => {
        change_live(dump)
        part_paths().size
      },
      check: (outcome, begun, _) => {
        if outcome == failure(2, "the dump changed while it was being read") {
          changes_seen += 1
        } else {
          expect outcome == refusal and (begun == 0 or changes_seen > 0)
        }
      },
    )

    expect changes_seen > 0 and undisturbed == refusal
  })
}

// ## Parts that change during a run

test "a part that's changed while the pipe stalls is named, and leaves no parts" with scenarios {
  (how, option) = (each(Tampering.all), each("--size 100", "--limit 100"))
  with_small_tool(() => {
    run = start_command("- out {option}")
    run.type_text("CALL x();\n".repeat(34))
    wait_for(1m, () => part_paths().size >= 3)
    expect run.exit_code() is none
    tamper(part_paths()[1], how)
    run.close_input()
    expect run.wait_for_exit(1m) == 3
    expect run.stdout() == "" and run.stderr().contains("part-000002.sql")
    expect part_paths() == []
  })
}

// The hidden folder is laid out differently for a long name, and after a power cut.
test "however and whenever parts are changed, the first of them is named" with scenarios {
  set_time_limit(120s)

  how = each(Tampering.all)
  (folder, leftover) = each(
    ("out", "unrelated"),
    ("p".repeat(250), "unrelated"),
    ("out", ".partial-tree-of-out/.partial-tree-0/stale"),
  )

  with_small_tool(() => {
    write_file("five", "a;b;c;d;e;")
    last = pause_at_each_file_operation(
      "five {folder} -s 1",
      prepare: () => {
        write_file(leftover, "stale")
        tamper(folder, :removal)
      },
      interfere: operation => {
        paths = part_paths()
        if paths.size >= 2 { tamper(paths[operation % (paths.size - 1)], how) }
        if paths.last() is some(latest) { tamper(latest, :removal) }
        paths.size
      },
      check: (outcome, begun, operation) => {
        if begun == 0 {
          expect outcome.exit_code == 0 and part_paths().size == 5
        } else {
          expect outcome.exit_code == 3 and outcome.stdout == "" and part_paths() == []
          expect outcome.stderr.contains(part_name(1 + operation % max(begun - 1, 1)))
        }
      },
      until: 5,
    )

    expect last.exit_code == 3  // So some run was paused in its fifth part.
  })
}

test "a part that's changed while a slow disk takes the parts is named" with scenarios {
  how = each(Tampering.all)
  with_tool(() => {
    set_disk_fault(:slow(10s))
    run = start_command("other out -s 1")
    wait_for(1m, () => part_paths().size == 3)
    wait(5s)
    tamper(part_paths()[2], how)
    expect run.wait_for_exit(10m) == 3
    expect run.stderr().contains("part-000003.sql") and part_paths() == []
  })
}

// ## Private dumps

fn set_mode(name: Str, mode: Int) {
  main_host()
    .run_function(() => file_details.chmod(system.any_path(name), mode) catch e { panic("{e}") })
}

fn mode_of(name: Str) -> Int? {
  main_host()
    .run_function(() => file_details.metadata(system.any_path(name), follow: false)?.mode catch e {
      panic("{e}")
    })
}

// Those in the hidden folder count too. The disk lists a file that has lost its name under a NUL.
fn new_files_modes(earlier: [Text]) -> List<Int> {
  paths = main_host().edit_disk(disk => disk.files.keys())
  paths
    .filter(path => not earlier.has(path) and not path.starts_with("\u{0}"))
    .filter_map(path => mode_of(path))
}

test "parts have their dump's privacy, whatever the modes and the umask" (seed: u32)
    with scenarios {
  var rng = random.new(seed)
  (mode, umask) = (0o400 | rng.below(0o400), rng.below(0o100))
  made: Int? = if rng.below(2) == 0 { none } else { 0o700 | rng.below(0o100) }
  with_small_tool(() => {
    set_mode("dump", mode)
    main_host().edit_disk(disk => {
      disk.default_umask = umask
      if made is not none { disk.folders["out"] = true }
    })

    if made is some(bits) { set_mode("out", bits) }
    expect run_command("dump out -s 1").exit_code == 0
    (folder_mode, part_mode) = if mode & 0o004 == 0 {
      (made else 0o700, 0o600)
    } else {
      ((made else 0o777) & ~umask, 0o666 & ~umask)
    }

    expect mode_of("out") == folder_mode
    expect part_paths().size >= 2 and part_paths().all(path => mode_of(path) == part_mode)
  })
}

test "at no moment can anyone else read a file with a private dump's bytes" with scenarios {
  with_moving_work(() => {
    set_mode("work", 0o640)
    earlier = main_host().edit_disk(disk => disk.files.keys())
    undisturbed = pause_at_each_file_operation(
      "work out --limit 120",
      prepare: () => tamper("out", :removal),
      interfere: _ => new_files_modes(earlier),
      check: (outcome, modes, _) => {
        expect outcome.exit_code == 0 and modes.all(mode => mode == 0o600)
      },
    )

    expect undisturbed.exit_code == 0
  })
}
