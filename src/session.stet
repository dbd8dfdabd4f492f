// The settings in force, which a part has to repeat because it's loaded in a new session.

// The most bytes that the statements of the settings in force may add up to.
pub const max_settings_size = 1 << 20

// `statement` has no terminator, and `offset` is where it began in the dump.
pub data Setting { statement: List<u8>, offset: Size }

// A setting's value is a constant, so the latest statement for each name is all that matters.
pub type Session {
  settings: Map<List<u8>, Setting> = Map(),
  size: Size = 0,
  pub terminator: List<u8> = [';'],
}
  claim @size == @settings.values().sum(setting => setting.statement.size)
  claim @size <= max_settings_size

pub fn Session.new() -> Session { Session {} }

// Returns false, and changes nothing, if the settings would be too large.
pub fn Session.set(edit self, name: [u8], take setting: Setting) -> Bool {
  // The latest value wins, and no other setting is lost.
  claim if result { @settings.get(name) == old setting } else { identical(self, old self) }
  claim every other: List<u8> {
    if other != name { @settings.get(other) == (old @settings).get(other) }
  }

  // It refuses only what doesn't fit.
  spec freed = if (old @settings).get(name) is some(previous) { previous.statement.size } else { 0 }
  claim result == (old @size - freed + old setting.statement.size <= max_settings_size)

  replaced_size = @settings.get(name)?.statement.size else 0
  size = @size - replaced_size + setting.statement.size
  if size > max_settings_size { return false }
  @settings.put(copy name, setting)
  @size = size
  true
}

// Returns the statements that bring a new session to this state, in the dump's order.
pub fn Session.restore_script(self) -> List<u8> {
  var settings = @settings.values(), script = List<u8>()
  settings.sort_by(setting => setting.offset)
  for setting in settings {
    script.extend(setting.statement)
    script.extend(";\n")
  }

  if @terminator != ";" { script.extend(concat(["DELIMITER ", @terminator, "\n"])) }
  script
}

// Returns what puts the terminator back, so that the parts can also be loaded in one session.
pub fn Session.closing_script(self) -> [u8] {
  if @terminator == ";" { "" } else { "\nDELIMITER ;\n" }
}
