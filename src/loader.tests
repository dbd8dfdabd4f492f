// A slow, plain loader for the script language, which says what a script would do to a database.
// It reads a whole script at once, and shares no code with the splitter. It has no size limits.

pub data Invalid {}

// A row or a statement that reaches the database, with the settings that it runs under.
pub data Effect { header: Text, text: Text, settings: List<Text>, is_in_transaction: Bool }

// `boundaries` are the offsets at which a part may end.
pub data Loaded { effects: List<Effect>, boundaries: List<Size> }

// What a cut at `at` would add to the parts on each side. `first` is the offset of the statement or
// row after it.
pub data Place { at: Size, first: Size, ending: Text = "", opening: Text = "" }

// `kind` is a word in lower case, "'" for a string, "0" for a number, "(" for a group, or a symbol.
data Item { kind: Text, from: Size, to: Size }

type Loader {
  script: List<u8>,
  at: Size = 0,
  terminator: List<u8> = [';'],
  settings: List<(Text, Text)> = [],
  is_in_transaction: Bool = false,
  loaded: Loaded = Loaded { effects: [], boundaries: [] },
  places: List<Place> = [],
}

pub fn load(script: [u8]) -> Loaded {
  var loader = Loader { script: copy script }
  loader.run_all()
  loader.loaded
}

// The places at which a part of a valid script may end, apart from the script's end.
pub fn places(script: [u8]) -> List<Place> {
  var loader = Loader { script: copy script }
  loader.run_all()
  loader.places
}

fn Loader.run_all(edit self) {
  if @script.starts_with("\u{feff}") { @at = 3 }
  loop {
    @skip_blanks()
    if @at == @script.size { break }
    @run_statement()
  }

  check(not @is_in_transaction)
}

fn check(is_valid: Bool) {
  if not is_valid { fail Invalid {} }
}

fn is_word_byte(byte: u8) -> Bool {
  byte.is_letter() or byte.is_digit() or byte is '_' | '.' | '@' | 128..=255
}

fn is_word(kind: Str) -> Bool { kind[0].is_letter() or kind[0] == '_' }
fn is_value(kind: Str) -> Bool { is_word(kind) or kind is "0" | "'" }

fn Loader.text(self, from: Size, to: Size) -> Text { @script[from..to].utf8_lossy() }

fn Loader.eat(edit self, expected: [u8]) -> Bool {
  if not @script[@at..].starts_with(expected) { return false }
  @at += expected.size
  true
}

fn Loader.eat_byte(edit self) -> u8 {
  check(@at < @script.size)
  @at += 1
  @script[@at - 1]
}

fn Loader.eat_comment(edit self) -> Bool {
  if @eat("--") {
    while @at < @script.size and @eat_byte() != '\n' {}
  } else if @eat("/*") {
    var depth = 1
    while depth > 0 {
      if @eat("/*") { depth += 1 } else if @eat("*/") { depth -= 1 } else { _ = @eat_byte() }
    }
  } else {
    return false
  }

  true
}

fn Loader.skip_blanks(edit self) {
  while @eat(" ") or @eat("\t") or @eat("\r") or @eat("\n") or @eat_comment() {}
}

fn Loader.finish_string(edit self, quote: u8) {
  loop {
    byte = @eat_byte()
    if byte == '\\' and quote != '`' { _ = @eat_byte() }
    if byte == quote and not @eat([quote]) { return }
  }
}

fn Loader.finish_group(edit self) {
  var depth = 1
  while depth > 0 {
    if @eat_comment() { continue }
    byte = @eat_byte()
    if byte is '\'' | '"' | '`' { @finish_string(byte) }
    depth += Int(byte == '(') - Int(byte == ')')
  }
}

// The terminator's kind is "<end>".
fn Loader.next_item(edit self) -> Item {
  @skip_blanks()
  from = @at
  if @eat(copy @terminator) { return Item { kind: "<end>", from, to: @at } }
  first = @eat_byte()
  check(first != ')')
  var kind = @text(from, @at)
  if first == '(' { @finish_group() }
  if first is '\'' | '"' | '`' {
    @finish_string(first)
    kind = "'"
  } else if is_word_byte(first) {
    while @at < @script.size and is_word_byte(@script[@at]) { @at += 1 }
    kind = if first == '@' or is_word(kind) { @text(from, @at).lower_ascii() } else { "0" }
  }

  Item { kind, from, to: @at }
}

// Returns how many blocks are open after these items, the last of which is a terminator or a `;`.
fn open_blocks(statement: [Text]) -> Int {
  kinds = with_plain_names(statement[statement_body_start(statement)..])
  var depth = 0
  for i in 0..kinds.size - 1 {
    next = kinds[i + 1]
    is_begin = kinds[i] == "begin" and next is not "work" | "transaction"
    is_case = kinds[i] == "case" and (i == 0 or kinds[i - 1] != "end")
    if (is_begin or is_case) and next is not "<end>" | ";" {
      check(next != "=")
      depth += 1
    }

    if kinds[i] == "end" {
      check(depth > 0)
      if next is not "if" | "loop" | "while" | "repeat" { depth -= 1 }
    }
  }

  depth
}

// Puts "name" for the word after INTO, and for the name and any value `end` of a SET in a block.
fn with_plain_names(statement: [Text]) -> List<Text> {
  var kinds = copy statement
  for i in 0..kinds.size - 1 {
    if not is_word(kinds[i + 1]) { continue }
    if kinds[i] == "into" { kinds[i + 1] = "name" }
    if kinds[i] == "set" and i > 0 and is_before_statement(kinds[i - 1]) {
      kinds[i + 1] = "name"
      if kinds[i + 2..] is ["=", "end", ..] { kinds[i + 3] = "name" }
    }
  }

  kinds
}

fn is_before_statement(kind: Str) -> Bool {
  kind is "<end>" | ";" | "begin" | "then" | "else" | "do" | "if" | "loop" | "while" | "repeat"
}

// The first words of a setting or an insert are only names, so they open and close no blocks.
fn statement_body_start(kinds: [Text]) -> Size {
  if kinds[0] is "set" | "use" { return kinds.size - 1 }
  table_end(kinds) else 0
}

// If it's an insert that names a table, this is the position after the name.
fn table_end(kinds: [Text]) -> Size? {
  name_at = match kinds {
    ["insert" | "replace", "into", _, ..] => 2
    ["insert", "ignore", "into", _, ..] => 3
    ["insert", "or", "ignore" | "replace", "into", _, ..] => 4
    ["insert", name, ..] if is_value(name) and name != "into" => return 2
    else => return none
  }

  if not is_value(kinds[name_at]) { return none }
  name_at + 1 + try kinds[name_at + 1..].find_where(kind => kind is not "0" | "'")
}

fn Loader.run_statement(edit self) {
  var items: List<Item> = [@next_item()]
  if items[0].kind == "<end>" { return }
  check(is_word(items[0].kind))
  @allow_cut(items[0].from, items[0].from, "")
  if items[0].kind == "delimiter" { return @run_delimiter() }

  var kinds: List<Text> = [items[0].kind]
  while kinds.last() != "<end>" or open_blocks(kinds) > 0 {
    item = @next_item()
    kinds.push(item.kind)
    items.push(item)
  }

  for i, kind in kinds {
    if kind == ";" and is_session_change(kinds[i + 1..]) { check(open_blocks(kinds[..=i]) > 0) }
  }

  text = @text(items[0].from, items[items.size - 1].from)
  match kinds[..] {
    ["set", name, "=", "+" | "-", "0", "<end>"] if is_word(name) => @set(name, text)
    ["set", name, "=", value, "<end>"] if is_word(name) and is_value(value) => @set(name, text)
    ["use", name, "<end>"] if is_value(name) => @set("", text)
    ["set" | "use", ..] => fail Invalid {}
    ["begin", "<end>" | ";", ..] | ["begin" | "start", "work" | "transaction", ..] =>
      @set_transaction(true)
    ["commit" | "rollback" | "savepoint", ..] if not @is_in_transaction => fail Invalid {}
    ["commit" | "rollback", ..]
      if kinds[1..].all(kind => kind is "work" | "transaction" | "<end>") => @set_transaction(false)
    _ if first_row(kinds) is some(row) => @run_rows(items, row)
    else => @run("", text)
  }
}

fn is_session_change(kinds: [Text]) -> Bool {
  kinds is ["set" | "use" | "savepoint", ..]
    | ["begin", "<end>" | ";", ..]
    | ["begin" | "start", "work" | "transaction", ..]
}

fn first_row(kinds: [Text]) -> Size? {
  at = try table_end(kinds)
  match kinds[at..] {
    ["values", "(", ..] => at + 1
    ["(", "values", "(", ..] => at + 2
    else => none
  }
}

fn Loader.run_rows(edit self, items: [Item], first: Size) {
  header = @text(items[0].from, items[first - 1].to)
  for i in first..items.size by 2 {
    check(items[i].kind == "(" and items[i + 1].kind is "," | "<end>")
    @run(header, @text(items[i].from, items[i].to))
    if items[i + 1].kind == "," { @allow_cut(items[i + 1].from, items[i + 2].from, header) }
  }
}

fn Loader.run_delimiter(edit self) {
  @skip_blanks()
  from = @at
  while @at < @script.size and not " \t\r\n".has(@script[@at]) { @at += 1 }
  @terminator = copy @script[from..@at]
  check(1 <= @terminator.size <= 16 and @terminator.all(byte => ";$/|!#%&^~?".bytes.has(byte)))
}

fn Loader.set(edit self, name: Str, text: Str) {
  @settings.retain(setting => setting.0 != name)
  @settings.push((name, text))
}

fn Loader.set_transaction(edit self, is_open: Bool) {
  check(@is_in_transaction != is_open)
  @is_in_transaction = is_open
  @run("", if is_open { "begin" } else { "finish" })
}

fn Loader.run(edit self, header: Str, text: Str) {
  settings = @settings.map(setting => setting.1)
  @loaded.effects.push(Effect { header, text, settings, is_in_transaction: @is_in_transaction })
}

fn Loader.allow_cut(edit self, at: Size, first: Size, header: Str) {
  if @is_in_transaction { return }
  @loaded.boundaries.push(at)
  terminator = @terminator.utf8_lossy()
  var place = Place { at, first, opening: @settings.map(setting => setting.1 + ";\n").join("") }
  if header != "" { place.ending = terminator + "\n" }
  if terminator != ";" {
    place.ending += "\nDELIMITER ;\n"
    place.opening += "DELIMITER {terminator}\n"
  }

  place.opening += header
  @places.push(place)
}

test "the loader runs rows one by one, under the settings in force" {
  loaded = load("set a=1;insert t values (1),(2);")
  expect loaded.boundaries == [0, 8, 27]
  expect loaded.effects[1] == Effect {
    header: "insert t values",
    text: "(2)",
    settings: ["set a=1"],
    is_in_transaction: false,
  }
}
