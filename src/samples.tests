// Random dumps, made of the things that are easy to get wrong.
import random { Rng }

fn pick(edit rng: Rng, choices: [Str]) -> Text { choices[rng.below(choices.size)] }

pub fn gap(edit rng: Rng) -> Text {
  if rng.below(4) > 0 { return pick(edit rng, ["", "", "", " ", "\n", "\r\n"]) }
  pick(edit rng, ["  \t", " -- it's; ),(\n", " /* ; /* ), */ ( $$ ' */ "])
}

// The words, in any case, and each with some blanks or comments after it.
pub fn respelled(edit rng: Rng, words: [Text]) -> Text {
  words
    .map(
      word => pick(edit rng, [word, word.upper_ascii()])
        + pick(edit rng, [" ", "/**/"])
        + gap(edit rng)
    )
    .join("")
}

// How an insert that may be broken begins, unless it's just INSERT.
pub const openings: List<Text> = [
  "insert into",
  "insert ignore into",
  "insert or ignore into",
  "insert or replace into",
  "replace into",
]

pub fn opening(edit rng: Rng) -> Text { openings[rng.below(openings.size)] }

fn string(edit rng: Rng) -> Text {
  quote = pick(edit rng, ["'", "'", "'", "'", "'", "\"", "`"])
  escape = if quote == "`" { "\\" } else { "\\{quote}" }
  pieces = [";", "),(", "$$", "--", "/*", "\\\\", "\n", "é", "end", "some more plain text", escape]
  var text = copy quote
  for _ in 0..rng.below(6) {
    text += if rng.below(8) == 0 { quote + quote } else { pieces[rng.below(pieces.size)] }
  }

  text + quote
}

pub fn row(edit rng: Rng) -> Text {
  var values = List<Text>()
  for _ in 0..=rng.below(3) {
    values.push(match rng.below(16) {
      0 => gap(edit rng)
      1..=7 => string(edit rng)
      else => pick(edit rng, ["1", "-2.5", "null", "f(1, (2))", "(1),(2)", "4/2", "case;"])
    })
  }

  "({values.join(",")})"
}

// A row that the fast path understands. Its string is seldom in double quotes, and may be long.
pub fn long_row(edit rng: Rng) -> Text {
  quote = if rng.below(50) == 0 { "\"" } else { "'" }
  piece = pick(edit rng, ["\\\\", "\\'", "\\\"", "''", "),(", "--", "`\n", "plain text"])
  count = rng.below(if rng.below(50) == 0 { 3000 } else { 40 })
  "({pick(edit rng, ["", "-1,", "f(4/2), "])}{quote}{piece.repeat(count)}{quote})"
}

pub fn rows(edit rng: Rng) -> Text {
  var text = row(edit rng)
  for _ in 0..rng.below(9) {
    if rng.below(8) == 0 { text += gap(edit rng) }
    text += "," + gap(edit rng) + row(edit rng)
  }

  text
}

// A block whose names are often keywords, wherever README.md lets them go without quotes.
pub fn block(edit rng: Rng, depth: Size) -> Text { "begin {body(edit rng, depth)}end" }

fn body(edit rng: Rng, depth: Size) -> Text {
  List
    .filled_by(1 + rng.below(3), _ => inner_statement(edit rng, depth) + "; " + gap(edit rng))
    .join("")
}

fn inner_statement(edit rng: Rng, depth: Size) -> Text {
  match rng.below(if depth == 0 { 4 } else { 10 }) {
    0 => "set {name(edit rng)} = {name(edit rng)}"
    1 => "set {name(edit rng)} = case when a then use else b end"
    2 => "insert into {name(edit rng)} {pick(edit rng, ["values", "(a) values", "select"])} (1)"
    3 => pick(edit rng, ["update t set a = 1 where case when b then 1 end = 1", "savepoint s"])
    4 => "if a then {body(edit rng, depth - 1)}else {body(edit rng, depth - 1)}end if"
    5 => "case a when 1 then {body(edit rng, depth - 1)}end case"
    6 => "while a do {body(edit rng, depth - 1)}end while"
    7 => "l: loop {body(edit rng, depth - 1)}end loop l"
    8 => "repeat {body(edit rng, depth - 1)}until a end repeat"
    else => block(edit rng, depth - 1)
  }
}

fn name(edit rng: Rng) -> Text { pick(edit rng, ["begin", "case", "end", "END", "a"]) }

fn data_statement(edit rng: Rng) -> Text {
  match rng.below(10) {
    0 => "SET {pick(edit rng, ["a", "A", "b"])} ={gap(edit rng)}{string(edit rng)}"
    1 => pick(edit rng, ["set b=-1", "set c = end", "use x", "USE `y`", "", "a savepoint"])
    2 => "update t set a = case when b then {string(edit rng)} end, c = {row(edit rng)}"
    3 => "create p() begin set a = 9; if x then begin; end if; case y when 1 then z; end case; end"
    4 => "insert into t select {rows(edit rng)}"
    5 => block(edit rng, 1)
    else => {
      header = opening(edit rng) + pick(edit rng, [" t VALUES", " `u`.v (a, b) /**/ values"])
      header + gap(edit rng) + rows(edit rng)
    }
  }
}

// Inserts that share a header, most of which have one row. The last has no terminator.
fn insert_run(edit rng: Rng, terminator: Str) -> Text {
  listed = "{opening(edit rng).upper_ascii()} t (a, b) VALUES "
  header = pick(edit rng, [listed, "insert `u's` -- \"\nvalues"])
  var text = header + row(edit rng)
  for _ in 0..rng.below(8) {
    text += terminator + (if rng.below(4) == 0 { " " + gap(edit rng) } else { "\n" }) + header
    text += if rng.below(4) == 0 { gap(edit rng) + rows(edit rng) } else { row(edit rng) }
  }

  text
}

pub fn valid_dump(edit rng: Rng) -> Text {
  var dump = "", terminator = ";", is_in_transaction = false
  for _ in 0..rng.below(12) {
    dump += " " + gap(edit rng)
    match rng.below(9) {
      0 => {
        terminator = pick(edit rng, [";", "$$", "//", ";;", "/"])
        dump += "DELIMITER {terminator}\n"
      }
      1 => {
        choices = if is_in_transaction {
          ["commit", "ROLLBACK WORK"]
        } else {
          ["begin", "start transaction"]
        }

        dump += pick(edit rng, choices) + terminator
        is_in_transaction = not is_in_transaction
      }
      2 => dump += insert_run(edit rng, terminator) + terminator
      3 if is_in_transaction =>
        dump += pick(edit rng, ["savepoint s", "rollback to s"]) + terminator
      else => dump += data_statement(edit rng) + gap(edit rng) + terminator
    }
  }

  if is_in_transaction { dump += " commit{terminator}" }
  dump
}

// A valid dump with a place to cut every few bytes, and often a new terminator or setting.
pub fn dense_dump(edit rng: Rng) -> Text {
  var dump = "", terminator = ";"
  for _ in 0..rng.below(14) {
    if rng.below(4) == 0 {
      terminator = pick(edit rng, [";", ";", "$", "$$", "|".repeat(16)])
      dump += "delimiter {terminator}\n"
    } else {
      insert = "insert t values()" + ",()".repeat(rng.below(6))
      work = "begin{terminator}use b{terminator}commit"
      dump += pick(edit rng, ["a", "a", "", "use a", insert, insert, work]) + terminator
    }
  }

  dump
}

// Removes a few bytes, or puts in something that has a meaning. The result is often still valid.
pub fn damaged(edit rng: Rng, text: [u8]) -> List<u8> {
  at = rng.below(text.size + 1)
  if rng.below(2) == 0 {
    return concat([text[..at], text[min(at + 1 + rng.below(3), text.size)..]])
  }

  extra = pick(edit rng, [
    "'", "\"", "`", "\\", "(", ")", ",", ";", "-", "--", "/*", "*/", "$", "\n", "@", "=",
    " begin ", " end ", " case ", " work ", " values ", " set ", " insert ", " delimiter ",
    " savepoint ",
  ])

  concat([text[..at], extra, text[at..]])
}
