import random
import ./limits
import ./loader { Effect }
import ./samples

// ## Helpers

// `cuts` are the offsets in the dump at which parts end.
data Outcome { parts: List<List<u8>> = [], cuts: List<Size> = [] }

type Answer = parts(Outcome) | refused(Flaw)

// Splits a dump that arrives in pieces, each with `extra` more bytes than a piece has to have.
fn split_bytes(dump: [u8], sizes: Sizes, extra: Size = 0) -> Outcome {
  piece_size = sizes.min_piece_size() + extra
  var (splitter, part) = begin(sizes, dump)
  var outcome = Outcome {}, at = splitter.piece_start
  loop {
    piece = dump[at..].first_items(piece_size)
    match splitter.scan(piece, piece.size < piece_size) {
      :more(size) => {
        part.extend(piece[..size])
        at += size
      }
      :cut(cut) => {
        part.extend(piece[..cut.scanned])
        at += cut.scanned
        moved = part.split_off(part.size - cut.unsure)
        outcome.parts.push(concat([part, cut.seam.ending]))
        outcome.cuts.push(at - cut.unsure)
        part = concat([cut.seam.opening, moved[cut.seam.gap..]])
      }
      :finished => {
        outcome.parts.push(concat([part, piece]))
        if sizes.limit is some(limit) { expect outcome.parts.all(whole => whole.size <= limit) }

        return outcome
      }
    }
  }
}

fn answer(dump: [u8], sizes: Sizes, extra: Size = 0) -> Answer {
  :parts(split_bytes(dump, sizes, extra) catch flaw { return :refused(flaw) })
}

// With the default target, a part ends wherever it may.
fn split(dump: Str, target: PartSize = 1) -> List<Text> {
  outcome = split_bytes(dump, Sizes { target })
  expect outcome == split_bytes(dump, Sizes { target }, dump.size)
  outcome.parts.map(part => part.utf8_lossy())
}

// Returns the parts, or just the reason why there are none. By default there's no target.
fn parts_or_flaw(
  dump: Str,
  target: PartSize = Size.largest(),
  limit: PartSize? = none,
  has_labels: Bool = false,
) -> List<Text> {
  sizes = Sizes { target, limit, has_labels }
  found = answer(dump, sizes)
  expect found == answer(dump, sizes, dump.size)
  match found {
    :parts(outcome) => outcome.parts.map(part => part.utf8_lossy())
    :refused(flaw) => ["{flaw}"]
  }
}

fn flaw_in(dump: Str) -> Text {
  one_part = Sizes { target: Size.largest() }
  expect answer(dump, one_part, dump.size) == answer(dump, one_part)
  _ = split(dump) catch flaw { return "{flaw}" }
  "none"
}

fn problem_in(dump: Str) -> Problem? {
  _ = split(dump) catch flaw { return flaw.problem }
  none
}

fn last_part(dump: Str) -> Text { split(dump).last() else panic("there's always a part") }

fn problem_in_large(dump: Str) -> Problem? {
  _ = split_bytes(dump, Sizes { target: Size.largest() }, 1 << 16) catch flaw {
    return flaw.problem
  }

  none
}

// Checks that the parts load as the dump does and end at the earliest places allowed, going by the
// plain loader, and that both refuse the same dumps.
fn check_against_loader(dump: [u8], target: PartSize, extra: Size = 0) {
  loaded = loader.load(dump) catch _ {
    expect split_bytes(dump, Sizes { target }, extra) fails Flaw { .. }
    return
  }

  outcome = split_bytes(dump, Sizes { target }, extra)

  // The parts do what the dump does, whether each has a new session or they all share one.
  var effects = List<Effect>()
  for part in outcome.parts { effects.append(loader.load(part).effects) }
  expect effects == loaded.effects
  expect loader.load(outcome.parts.flat_map(part => copy part)).effects == loaded.effects

  var earliest_cuts = List<Size>(), part_start = 0
  for at in loaded.boundaries {
    if at - part_start < target { continue }
    earliest_cuts.push(at)
    part_start = if dump[at] == ',' { at + 1 } else { at }
  }

  expect outcome.cuts == earliest_cuts
}

// Checks a valid dump's parts or refusal against src/limits.tests, and that the parts load.
fn check_against_rules(dump: [u8], sizes: Sizes, extra: Size) {
  expected = limits.expected(dump, sizes.target, sizes.limit else Size.largest(), sizes.has_labels)
  match answer(dump, sizes, extra) {
    :parts(outcome) => {
      expect expected.refusal is none and outcome.parts == expected.parts
      expect outcome.parts.flat_map(part => loader.load(part).effects) == loader.load(dump).effects
    }
    :refused(flaw) => expect expected.refusal == "{flaw}"
  }
}

fn over_limit(position: Str, size: Str) -> List<Text> {
  ["{position}: this needs a part of {size} bytes, which is over the limit"]
}

// ## Where a part ends

test "a part ends before a statement's first word" {
  expect split("a; b;\n;c;") == ["a; ", "b;\n;", "c;"]
  expect split("a ';' (;) /* ; */ -- ;\n; b;") == ["a ';' (;) /* ; */ -- ;\n; ", "b;"]
  expect split("a;\n-- the end\n") == ["a;\n-- the end\n"]
  expect split("") == [""]
}

test "a part ends as soon as it has reached the target" {
  expect split("a;b;c;d;e;", 4) == ["a;b;", "c;d;", "e;"]
  expect split("a;b;c;d;e;", 5) == ["a;b;c;", "d;e;"]
  expect split("a;b;", Size.largest()) == ["a;b;"]
}

test "a byte order mark is copied, and isn't part of the first word" {
  expect split("\u{feff}a;b;", 4) == ["\u{feff}a;", "b;"]
  expect split("\u{feff}a;", 3) == ["\u{feff}", "a;"]
  expect split("\u{feff}") == ["\u{feff}"]
}

// ## Flaws

test problem_in {
  "a; b"                 => :no_terminator
  "a 'b;"                => :unclosed_quote
  "a (b;"                => :unclosed_group
  "a; /* b;"             => :unclosed_comment
  "a b);"                => :stray_close
  "begin a; b;"          => :unclosed_block
  "a; end;"              => :stray_end
  "if a then b; end if;" => :stray_end
  "# it's\na;"           => :no_first_word
  "a;\u{feff}b;"         => :no_first_word
}

test "a flaw says where it is" {
  lines = "a 'x\ny';\n".repeat(20)
  expect flaw_in(lines + "b\n );") == "line 42, byte 184: this parenthesis closes nothing"
  expect flaw_in(lines + "b '" + "\n".repeat(99))
    == "line 41, byte 181: a quote in this statement is never closed"
}

test "a flaw says where it is after a run of inserts" {
  run = "insert t values ('x\ny');\n".repeat(20)
  expect flaw_in(run + "insert t values (1),(2" + " ".repeat(99))
    == "line 41, byte 501: a parenthesis in this statement is never closed"
  expect flaw_in(run + "insert t values (1) x" + " ".repeat(99))
    == "line 41, byte 521: only rows with commas between them can follow an insert's VALUES"
}

// ## Blocks

test "a block is never broken" {
  statement = each(
    "create procedure p() BEGIN a; b; END;",
    "begin begin a; end; begin end; b; end;",
    "begin if a then b; end if; l: loop c; end loop l; while d do e; end while; end;",
    "begin case a when 1 then b; end case; c; end;",
    "begin select case when a then case b when 1 then 2 end end; c; end;",
    "begin begin; a; begin transaction; b; end;",
    "begin a 'end;' /* end; */ (end;) t.end, @end, `end`, end_1; end;",
    "create table t (begin int, case int);",
  )

  expect split("{statement}x;") == [statement, "x;"]
}

test "begin, case and end are only names in an insert's header, a SET or a USE" {
  name = each("begin", "case", "end", "BEGIN")
  header = "INSERT INTO {name} {each("", "(a) ")}VALUES"
  expect split("{header} (1),(2);z;") == ["{header} (1);\n", "{header}(2);", "z;"]
  expect split("insert into {name} select 1;z;") == ["insert into {name} select 1;", "z;"]
  expect last_part("use {name};set {name} = {name};z;") == "use {name};\nset {name} = {name};\nz;"
}

test "a table named end doesn't end its procedure" {
  procedure = "create p() begin insert into end values (1); drop t; "
    + "if a then insert into begin values (2); end if; end;"
  expect split("{procedure}z;") == [procedure, "z;"]
}

test "a setting between two procedures that set begin and end is kept" {
  expect last_part("create p() begin set begin = 1; end;use d;create q() begin set end = 2; end;z;")
    == "use d;\nz;"
}

// The answer comes from how the block was built, so no mistake in the loader can hide one here.
test "a random block is exactly one part" (seed: u32) {
  var rng = random.new(seed)
  statement = "{["", "create p() "][rng.below(2)]}{samples.block(edit rng, rng.below(4))};"
  expect split("a;{statement}z;") == ["a;", statement, "z;"]
}

test "anywhere else outside parentheses, those names have to be quoted" {
  (name, problem) =
    each(("begin", Problem.unclosed_block), ("case", :unclosed_block), ("end", :stray_end))
  start = each("update", "insert into t select", "insert into t set", "insert into t (a)")
  expect problem_in("{start} {name} a;") == problem
  expect split("{start} `{name}` a;z;") == ["{start} `{name}` a;", "z;"]
}

test "wherever BEGIN or CASE would open a block, an = after it is refused" {
  start = each(
    "",
    "update t set ",
    "update t set a = 1, ",
    "a where ",
    "begin ",
    "begin a; ",
    "if a then ",
  )
  assignment = "{each("begin", "CASE")}{each("", " ", " /* a */ -- b\n")}= 1"
  expect flaw_in("{start}{assignment}; use d; update t set end = 2; z;").contains("quote the name")
}

test "a name that needs no quotes can come before an =" {
  assignment = "{each("begin", "case")} = 1"
  statement = each(
    "set {assignment};",
    "a ({assignment});",
    "a into {assignment};",
    "begin set {assignment}; set {assignment}; begin set {assignment}; end; end;",
    "begin if a then set {assignment}; end if; end;",
    "a case when b then c end case = 1;",
  )

  expect split("{statement}z;")[0] == statement
}

// ## Transactions

test "a transaction is never broken" {
  opener = each("BEGIN;", "begin work;", "begin /**/ transaction;", "start transaction read only;")
  closer = each("COMMIT;", "commit work;", "rollback;", "rollback transaction;")
  transaction = "{opener} a; rollback to s; b; commit and chain; begin commit; end; c; {closer}"
  expect split("x;{transaction}y;") == ["x;", transaction, "y;"]
}

test "BEGIN; opens a transaction under any terminator" {
  transaction = "begin; a$$ b$$ commit$$ "
  expect split("delimiter $$\n{transaction}z$$")[1] == "DELIMITER $$\n{transaction}\nDELIMITER ;\n"
}

test "a transaction isn't cut when its statements have a semicolon before the terminator" {
  expect problem_in("delimiter $$\nbegin;$$ a;$$ commit;$$") == :unclosed_transaction
}

test "only a statement's first words begin a transaction" {
  expect split("start a;b begin;c start transaction;begin begin; end;d;").size == 5
}

test "transactions have to begin and end in turn" {
  expect problem_in("begin; a; begin; commit; commit;") == :nested_transaction
  expect problem_in("set autocommit = 0; a; commit;") == :no_transaction
  expect flaw_in("a;\nbegin;\nb;\n") == "line 2, byte 4: this transaction has no COMMIT or ROLLBACK"
}

test "a longer COMMIT or ROLLBACK needs an open transaction too" {
  finish = each("rollback to s", "commit and chain", "commit release", "commit transaction t")
  expect flaw_in("lock tables;\na;\n{finish};") == "line 3, byte 17: no transaction is open"
}

// ## Settings

test "a part begins with the settings in force, and no later ones" {
  expect split("set a = 1;x;set a = 2;y;")
    == ["set a = 1;", "set a = 1;\nx;", "set a = 1;\nset a = 2;", "set a = 2;\ny;"]
}

test last_part {
  "SET a=1;SET b=-2.5;set A='x;';z;"           => "SET b=-2.5;\nset A='x;';\nz;"
  "use a;set use = end;USE `b`;z;"             => "set use = end;\nUSE `b`;\nz;"
  "set /**/ a.b = on -- c\n;z;"                => "set /**/ a.b = on -- c\n;\nz;"
  "use'';set a=1;z;"                           => "use'';\nset a=1;\nz;"
  "begin;set a = 1;rollback;z;"                => "set a = 1;\nz;"
  "update t set a = 1;begin set b = 2; end;z;" => "z;"
}

test "a setting is kept whole, however many pieces it spans" {
  name = "n".repeat(100)
  kept = "set {name} = '{"v".repeat(100)}';"
  expect last_part("set {name} = 1;set {name}2 = 2;{kept}z;") == "set {name}2 = 2;\n{kept}\nz;"
}

test "a setting that can't be repeated safely is refused" {
  rest = each("a", "a =", "a 1", "a = 1, b = 2", "a = a + 1", "a = @b", "a = (b)", "a = -b", "= 1")
  expect problem_in("set {rest};") == :bad_set
  expect problem_in("use;") == :bad_use and problem_in("use a b;") == :bad_use
}

// Returns a SET statement that has `size` bytes before its terminator.
fn setting_of_size(name: Str, size: Size) -> Text { "set {name}='{"x".repeat(size - 8)}';" }

test "the settings in force may take 1 MiB" {
  half = setting_of_size("a", 1 << 19)
  expect problem_in_large(setting_of_size("a", 1 << 20)) is none
  expect problem_in_large(setting_of_size("a", (1 << 20) + 1)) == :settings_too_large
  expect problem_in_large(half + half + half + setting_of_size("b", 1 << 19)) is none
  expect problem_in_large(half + setting_of_size("b", (1 << 19) + 1)) == :settings_too_large
}

// ## Terminators

test "the script can change its terminator, and each part follows it" {
  expect split("set a=1;delimiter $$\nb;c$d'$$'$$set a=2$$delimiter ;\ne;") == [
    "set a=1;",
    "set a=1;\ndelimiter $$\n\nDELIMITER ;\n",
    "set a=1;\nDELIMITER $$\nb;c$d'$$'$$\nDELIMITER ;\n",
    "set a=1;\nDELIMITER $$\nset a=2$$\nDELIMITER ;\n",
    "set a=2;\nDELIMITER $$\ndelimiter ;\n",
    "set a=2;\ne;",
  ]
}

test "any terminator ends blocks and transactions" {
  mark = each("//", "/", ";;", "$;$", "|".repeat(16))
  work = "begin{mark} create p begin a; /* b */ end{mark} commit{mark} "
  expect split("delimiter {mark}\r\n{work}z{mark}")[1] == "DELIMITER {mark}\n{work}\nDELIMITER ;\n"
}

// The answer comes from how the statement was built, and not from the loader.
test "after a semicolon, just a change to the session outside a block is refused" (seed: u32) {
  var rng = random.new(seed)
  mark = ["$$", "//", ";;", "$;$"][rng.below(4)]
  earlier = ["a", "a ';'", "begin a; end", "a case b end", "insert t", "replace", "a into", "start"]
  hidden = [
    "set a = 1",
    "use d",
    "begin",
    "begin ; a",
    "begin work",
    "start transaction read only",
    "savepoint s",
  ]
  harmless = ["a", "update t set a = 1", "begin set a = 1; end", "start a", "commit", "", "`set`"]
  before = "{earlier[rng.below(earlier.size)]} ; {samples.gap(edit rng)}"
  for (choices, is_hidden) in [(hidden[..], true), (harmless[..], false)] {
    words = choices[rng.below(choices.size)].words().map(word => copy word)
    statement = before + samples.respelled(edit rng, words)
    expect (problem_in("delimiter {mark}\n{statement}{mark}") is not none) == is_hidden

    for (open, close) in [("begin ", "; end"), ("a (", ")"), ("a /*", "*/")] {
      expect split("delimiter {mark}\n{open}{statement}{close}{mark}z{mark}").size == 3
    }
  }
}

test "a terminator is a short run of punctuation" {
  mark = each("GO", "'", "(", ",", "$a", "$$'", "$".repeat(17))
  expect problem_in("delimiter {mark}\n") == :bad_terminator
  expect problem_in("delimiter $$") is none
  expect problem_in("delimiter $$\na;") == :no_terminator
}

// ## Inserts

test "an insert is broken between rows, and its header is repeated" {
  expect split("INSERT INTO `t` (a, b) VALUES (1, '),('),\n(2, f(3), (4)) /* , */ ,(5);z;") == [
    "INSERT INTO `t` (a, b) VALUES (1, '),(');\n",
    "INSERT INTO `t` (a, b) VALUES\n(2, f(3), (4)) /* , */ ;\n",
    "INSERT INTO `t` (a, b) VALUES(5);",
    "z;",
  ]
}

test "an insert's later parts have the settings and the terminator" {
  expect split("use d;delimiter //\ninsert t values (1),(2),(3),(4)//", 34) == [
    "use d;delimiter //\ninsert t values (1)//\n\nDELIMITER ;\n",
    "use d;\nDELIMITER //\ninsert t values(2),(3),(4)//",
  ]
}

test "commas that aren't between rows are no place to cut" {
  statement = each(
    "insert into t select (1), (2);",
    "insert into t select a union values (1), (2);",
    "insert into t (select 1) union values (1), (2);",
    "insert into t set a = values(a), b = (2);",
    "insert into t default values;",
    "values (1), (2);",
    "begin insert into t values (1), (2); end;",
    "begin; insert into t values (1), (2); commit;",
  )

  expect split(statement) == [statement]
}

test "an insert that does more than add its rows is kept whole" {
  start =
    each("insert overwrite table t", "insert overwrite `t`", "insert into t table u union all")
  statement = "{start} values (1), (2);"
  expect split(statement) == [statement]
}

test "a header is repeated whatever its table is called, but not if it has any other word" {
  name = each("t", "`t`", "d.t", "`d`.t", "d.\"t\"", "`d`.`t`", "été", "values", "select", "into")
  var words: List<Text> = ["insert", "into", name, each("", "(a, b)"), "values"]
  header = words.join(" ")

  // A word straight after INTO would be the table's name.
  words.insert(each(1, 3, 4), each("overwrite", "union", "if", "commit"))
  other = "{words.join(" ")}(1),(2);"
  expect split(other) == [other]
  expect split("{header}(1),(2);") == ["{header}(1);\n", "{header}(2);"]
}

test "an insert is broken just if its opening is a listed one, however that's spelled" (seed: u32) {
  var rng = random.new(seed)
  words = ["insert", "replace", "or", "ignore", "into", "overwrite"]
  for _ in 0..10 {
    // Most are a listed one, or nearly.
    var opening = samples.opening(edit rng).words().map(word => copy word)
    at = rng.below(opening.size)
    match rng.below(4) {
      0 => opening.insert(at, words[rng.below(words.size)])
      1 => opening[at] = words[rng.below(words.size)]
      2 => _ = opening.remove(at)
      else => {}
    }

    header = "{samples.respelled(edit rng, opening)}t values"
    if opening.join(" ") == "insert" or samples.openings.has(opening.join(" ")) {
      expect split("{header}(1),(2);") == ["{header}(1);\n", "{header}(2);"]
    } else {
      expect split("{header}(1),(2);") == ["{header}(1),(2);"]
    }
  }
}

test "whatever follows a listed opening is read as it is after INSERT INTO" (seed: u32) {
  var rng = random.new(seed)
  words = ["t", "`t`", ".t", "(a)", "values", "values", "into", "ignore", "begin", "end", "select"]
  for _ in 0..10 {
    middle = List.filled_by(rng.below(4), _ => words[rng.below(words.size)]).join(" ")
    rest = samples.damaged(edit rng, "{middle} values {samples.rows(edit rng)}; z;")

    // They're the same size, so that the cuts and flaws are at the same offsets.
    (plain, other) = ("insert into".pad_end(30), samples.opening(edit rng).pad_end(30))
    expected = match take answer(concat([plain, rest]), Sizes { target: 1 }) {
      :parts(outcome) => Answer.parts(Outcome {
        parts: outcome.parts.map(part => part.replace(plain, other)),
        cuts: outcome.cuts,
      })
      :refused(flaw) => :refused(flaw)
    }

    expect answer(concat([other, rest]), Sizes { target: 1 }, rng.below(200)) == expected
  }
}

test "a table can be named like a word of an opening" {
  start = each("insert", "insert into", "insert or ignore into", "replace into")
  header = "{start} {each("ignore", "or", "replace")} {each("", "(a) ")}values"
  expect split("{header}(1),(2);") == ["{header}(1);\n", "{header}(2);"]
}

test "only rows can follow VALUES" {
  rows = each("(1),", "(1),,(2)", "(1) (2)", "(1), 2", "(1), (2) on conflict do nothing")
  expect problem_in("insert into t values {rows};") == :bad_rows
  expect problem_in("insert into t values (1),") == :no_terminator
}

test "a header may take 1 MiB" {
  padding = " ".repeat((1 << 20) - "insert t values".size)
  expect problem_in_large("insert t {padding}values (1);") is none
  expect problem_in_large("insert t  {padding}values (1);") == :header_too_large
  expect problem_in_large("insert t {padding}{padding}select 1;") is none
}

test "a header's 1 MiB includes the blanks in its opening" {
  (start, rest) = each(
    ("insert ignore", "into"),
    ("insert or", "ignore into"),
    ("insert or replace", "into"),
    ("replace", "into"),
  )

  padding = " ".repeat((1 << 20) - "{start}{rest} t values".size)
  header = "{start}{padding}{rest} t values"
  expect split_bytes("{header}(1),(2);", Sizes { target: 1 }, 1 << 16).parts[1]
    == "{header}(2);".bytes
  expect problem_in_large("{start} {padding}{rest} t values (1);") == :header_too_large
  expect problem_in_large("{start} {padding}{padding}t values (1);") is none
}

// ## Random dumps, against the plain loader

test "the parts of a valid dump load as the dump does" (seed: u32) {
  var rng = random.new(seed)
  dump = samples.valid_dump(edit rng)
  expect loader.load(dump) succeeds
  for target in [1, 1 + rng.below(100), 1 + rng.below(1000)] {
    check_against_loader(dump, target, rng.below(500))
  }
}

test "a damaged dump is refused, or else loads as its parts do" (seed: u32) {
  var rng = random.new(seed)
  dump = samples.valid_dump(edit rng)
  for _ in 0..4 {
    damaged = samples.damaged(edit rng, dump)
    check_against_loader(damaged, 1 + rng.below(400), rng.below(500))
  }
}

test "any order of keywords is read as the loader reads it" (seed: u32) {
  var rng = random.new(seed)
  keywords = "begin end case if then work start commit set use savepoint insert into values select"
  tokens = "{keywords} a 1 = , () ; ; ; ;"
  words = tokens.words().list()
  for _ in 0..40 {
    dump = List.filled_by(rng.below(7), _ => words[rng.below(words.size)]).join(" ") + "; a;"
    check_against_loader(dump, 1)
  }
}

test "any order of keywords under another terminator is read as the loader reads it" (seed: u32) {
  var rng = random.new(seed)
  words =
    "begin begin end case then work start commit set use savepoint into a = ; ; ; ; $$ $$".words()
      .list()
  for _ in 0..40 {
    statements = ["a; ", "begin "][rng.below(2)]
      + List.filled_by(rng.below(8), _ => words[rng.below(words.size)]).join(" ")
    check_against_loader("delimiter $$\n{statements}$$ a$$", 1)
  }
}

test "any words between INSERT and its rows are read as the loader reads them" (seed: u32) {
  var rng = random.new(seed)
  words = "into into t `t` .t (a) values set begin end or ignore replace".words().list()
  for _ in 0..40 {
    header = List.filled_by(rng.below(5), _ => words[rng.below(words.size)]).join(" ")
    for first in ["insert", "replace"] {
      check_against_loader("{first} {header} values (1),(2);", 1)
    }
  }
}

// ## The fast paths

// The smallest piece is too short for the fast paths, so there the lexer reads every byte.
test "the fast paths change no part and no flaw" (seed: u32) {
  var rng = random.new(seed)
  whole = samples.valid_dump(edit rng).into_bytes()
  for dump in [
    copy whole,
    samples.damaged(edit rng, whole),
    copy whole[..rng.below(whole.size + 1)],
  ] {
    sizes = Sizes { target: 1 + rng.below(2 * dump.size + 1) }
    expect answer(dump, sizes, rng.below(2000)) == answer(dump, sizes)
  }
}

test "the fast paths change nothing in a long run of inserts" (seed: u32) {
  var rng = random.new(seed)
  header = ["insert t values ", "insert `t's` values", "insert t /* ' \\ */ values"][rng.below(3)]
  whole = List.filled_by(rng.below(60), _ => header + samples.long_row(edit rng) + ";\n").join("")
  for dump in [copy whole.bytes, samples.damaged(edit rng, whole)] {
    sizes = Sizes { target: 1 + rng.below(2 * dump.size + 1) }
    expect answer(dump, sizes, dump.size) == answer(dump, sizes)
  }
}

// ## The limit

test "a part that wouldn't fit ends at the last place where it does" {
  expect parts_or_flaw("a;b;c;d;e;", limit: 5) == ["a;b;", "c;d;", "e;"]
  expect parts_or_flaw("a;b;c;d;e;", target: 5, limit: 5) == ["a;b;", "c;d;", "e;"]
  expect parts_or_flaw("a;b;c;d;e;", target: 5, limit: 99) == ["a;b;c;", "d;e;"]
  expect parts_or_flaw("a;b;", limit: Size.largest()) == ["a;b;"]
  expect parts_or_flaw("", limit: 1) == [""]
}

test "a part goes on past a place where it has no room for its ending, if it fits at a later one" {
  start = "delimiter $$\na '{"x".repeat(each(0..70))}'$$"
  expect parts_or_flaw("{start}b$$c$$", limit: start.size + 6) == ["{start}b$$c$$"]
  expect parts_or_flaw("{start}delimiter ;\nb;c;", limit: start.size + 12)
    == ["{start}delimiter ;\n", "b;c;"]
}

test "but it doesn't go on past the place where it would end without a limit" {
  expect parts_or_flaw("delimiter $$\na$$b$$", target: 14, limit: 19)
    == over_limit("line 1, byte 1", "26")
}

test "what moves has the settings, terminator and header of its place, whatever came later" {
  long = "/*{"x".repeat(99)}*/"
  work = "begin;set b=2;set a=3;set a=4;{long}commit;"
  expect parts_or_flaw("set a=1;x {long};{work}y {long};", limit: 160)
    == ["set a=1;x {long};", "set a=1;\n{work}", "set b=2;\nset a=4;\ny {long};"]
  expect parts_or_flaw("x {long};delimiter $$ {long}a$$", limit: 130)
    == ["x {long};", "delimiter $$ {long}a$$"]
  expect parts_or_flaw("insert t values ({long}),(2);;{long}", limit: 130)
    == ["insert t values ({long});\n", "insert t values(2);;{long}"]
}

test "a part that fits nowhere is reported at its first statement or row" {
  long = "'{"x".repeat(1000)}'"
  expect parts_or_flaw("-- a\n\nb {long};", limit: 5) == over_limit("line 1, byte 1", "6")
  expect parts_or_flaw("a;\n begin;\nb {long};\ncommit;c;", limit: 99)
    == over_limit("line 2, byte 5", "1,020")
  expect parts_or_flaw("insert t values (1),(2),\n ({long}),(3);", limit: 99)
    == over_limit("line 2, byte 27", "1,023")
  expect parts_or_flaw("insert t values (1), -- a\n({long});", limit: 99)
    == over_limit("line 2, byte 27", "1,026")
}

test "damage is only reported if it's before the first place of a part that can't fit" {
  expect parts_or_flaw("a;b 'long' );c;", limit: 4)
    == ["line 1, byte 12: this parenthesis closes nothing"]
  expect parts_or_flaw("a;b 'long'", limit: 4)
    == ["line 1, byte 3: the dump ends before this statement's terminator"]
  expect parts_or_flaw("a;b 'long';c );", limit: 4) == over_limit("line 1, byte 3", "9")
  expect parts_or_flaw("delimiter $$\na)", limit: 20) == over_limit("line 1, byte 1", "26")
}

test "the parts of a valid dump are those that a limit's rules give" (seed: u32) {
  var rng = random.new(seed)
  dump = samples.valid_dump(edit rng)
  for _ in 0..6 {
    target = [Size.largest(), 1 + rng.below(400)][rng.below(2)]
    limit = 1 + rng.below(dump.size + 60)
    check_against_rules(dump, Sizes { target, limit }, rng.below(2) * rng.below(2000))
  }
}

test "every limit is followed, among statements that are shorter than an ending" (seed: u32) {
  var rng = random.new(seed)
  dump = samples.dense_dump(edit rng)
  target = [Size.largest(), 1 + rng.below(100)][rng.below(2)]
  for limit in 1..dump.size + 2 {
    check_against_rules(dump, Sizes { target, limit }, rng.below(2) * rng.below(200))
  }
}

test "with a limit, the size of the pieces changes no part and no flaw" (seed: u32) {
  var rng = random.new(seed)
  dump = samples.damaged(edit rng, samples.valid_dump(edit rng))
  sizes = Sizes { target: Size.largest(), limit: 1 + rng.below(dump.size + 60) }
  expect answer(dump, sizes, rng.below(2000)) == answer(dump, sizes)
}

// ## Labels

const first_label = "-- part 1: line 2 here is line 1 of the dump\n"

test "between rows, a label has the comma's line, wherever the rows are" {
  expect parts_or_flaw("insert t values (1)\n-- a\n,\n\n(2);", target: 1, has_labels: true) == [
    "{first_label}insert t values (1)\n-- a\n;\n",
    "-- part 2: line 2 here is line 3 of the dump\ninsert t values\n\n(2);",
  ]
}

test "what moves under a limit is labeled with its own place, whatever came later" {
  long = "'{"x\n".repeat(60)}'"
  expect parts_or_flaw("use d;\n\nbegin;set a=1;b {long};commit;", limit: 198, has_labels: true)
    == [
      "{first_label}use d;\n\n",
      "-- part 2: line 3 here is line 3 of the dump\nuse d;\nbegin;set a=1;b {long};commit;",
    ]

  expect parts_or_flaw("insert t values\n(1),\n(2),\n({long});", limit: 190, has_labels: true) == [
    "{first_label}insert t values\n(1),\n(2);\n",
    "-- part 2: line 2 here is line 3 of the dump\ninsert t values\n({long});",
  ]
}

test "a label counts toward the limit, and so does a byte order mark before it" {
  start = each("", "\u{feff}")
  size = start.size + first_label.size
  expect parts_or_flaw("{start}a;b;", limit: size + 4, has_labels: true)
    == ["{start}{first_label}a;b;"]
  expect parts_or_flaw("{start}a;b;", limit: size + 3, has_labels: true)
    == ["{start}{first_label}a;", "-- part 2: line 2 here is line 1 of the dump\nb;"]
  expect parts_or_flaw(start, limit: size, has_labels: true) == ["{start}{first_label}"]
  expect parts_or_flaw(start, limit: size - 1, has_labels: true)
    == over_limit("line 1, byte 1", "{size}")
}

test "a label that gains a digit can be what doesn't fit" {
  dump = "a;".repeat(10)
  expect parts_or_flaw(dump, limit: 47, has_labels: true) == over_limit("line 1, byte 19", "48")
  expect parts_or_flaw(dump, limit: 48, has_labels: true).size == 10
}

test "the parts of a valid dump have the labels that the rules give" (seed: u32) {
  var rng = random.new(seed)
  dump = ["", "\u{feff}"][rng.below(2)] + samples.valid_dump(edit rng)
  for _ in 0..6 {
    target = [Size.largest(), 1, 1 + rng.below(400)][rng.below(3)]
    limit: PartSize? = if rng.below(3) == 0 { none } else { 1 + rng.below(dump.size + 110) }
    sizes = Sizes { target, limit, has_labels: true }
    check_against_rules(dump, sizes, rng.below(2) * rng.below(2000))
  }
}

// Each row holds the number of its own line, so this needs no model.
test "counting on from a label, each row is on its own line of the dump" (seed: u32) {
  var rng = random.new(seed)
  var dump = "", rows = 0
  for _ in 0..rng.below(12) {
    dump += ["", "set a = 'x\ny';\n", "-- a\r\n", "b '\r';"][rng.below(4)] + "insert t\nvalues"
    for i in 0..=rng.below(9) {
      dump += ["", "\n", "\n\n"][rng.below(3)] + (if i > 0 { "," } else { "" })
      dump += ["", "\n", "/*\n*/"][rng.below(3)]
      dump += "(@{dump.count("\n") + 1}@, {samples.row(edit rng)})"
      rows += 1
    }

    dump += ";"
  }

  limit: PartSize? = if rng.below(2) == 0 { none } else { 600 + rng.below(600) }
  for part in parts_or_flaw(dump, 1 + rng.below(1500), limit, has_labels: true) {
    lines = part.split('\n').list()
    words = lines[0].words().list()
    (some(here), some(there)) = (words[4].to_int(), words[8].to_int()) else panic("no label")
    for index, line in lines {
      for number in line.split('@').filter_map(piece => piece.to_int()) {
        expect number == there + (index + 1 - here)
        rows -= 1
      }
    }
  }

  expect rows == 0
}

test "without a limit, labels move no cut and change no flaw" (seed: u32) {
  var rng = random.new(seed)
  dump = samples.damaged(edit rng, samples.valid_dump(edit rng))
  (target, extra) = (1 + rng.below(400), rng.below(500))
  var labeled = answer(dump, Sizes { target, has_labels: true }, extra)
  if edit labeled is :parts(outcome) {
    for edit part in outcome.parts { part.remove_range(0, part.find_or_end('\n') + 1) }
  }

  expect labeled == answer(dump, Sizes { target }, extra)
}
