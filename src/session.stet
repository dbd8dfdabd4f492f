// The settings in force, which a part has to repeat because it's loaded in a new session.

part model/settings, proofs/session

import ./lexer

// The most bytes that the statements of the settings in force may add up to.
pub const max_settings_size = 1 << 20

// Restoring them adds two bytes to each, and a DELIMITER line.
pub const max_script_size = max_settings_size * 3 / 2 + 32

// `statement` has no terminator, and `offset` is where it began in the dump.
pub data Setting { statement: List<u8>, offset: Size } where statement.size > "USE".size

// A setting's value is a constant, so the latest statement for each name is all that matters.
pub type Session {
  settings: Map<List<u8>, Setting> = Map(),
  size: Size = 0,
  pub readonly terminator: List<u8> = [';'],
  pub readonly in_force: ProofOnly<List<InForce>> = proof_only([]),  // in the order they were set
}
  claim is_permutation(@in_force, listed(@settings))
  claim lexer.is_terminator(@terminator)
  claim @size == @settings.values().sum(setting => setting.statement.size)
  claim @size <= max_settings_size

pub fn Session.new() -> Session { Session {} }

// Returns false, and changes nothing, if the settings would be too large.
pub fn Session.set(edit self, name: [u8], take setting: Setting) -> Bool {
  // The latest value wins, and no other setting is lost.
  claim if result { @settings.get(name) == old setting } else { identical(self, old self) }
  claim every other: List<u8> {
    if other != name { @settings.get(other) == (old @settings).get(other) }
  }

  // It refuses only what doesn't fit.
  spec freed = if (old @settings).get(name) is some(previous) { previous.statement.size } else { 0 }
  claim result == (old @size - freed + old setting.statement.size <= max_settings_size)

  spec latest = InForce { name, statement: old setting.statement, offset: old setting.offset }
  claim if result { @in_force == with_setting(old @in_force, latest) }
  claim result == (total_size(with_setting(old @in_force, latest)) <= max_settings_size)

  replaced_size = @settings.get(name)?.statement.size else 0
  size = @size - replaced_size + setting.statement.size
  proof size_with_setting(self, name, latest)
  if size > max_settings_size { return false }
  @settings.put(copy name, setting)
  @size = size
  proof putting_keeps_all(@in_force, listed(old @settings), listed(@settings), latest)
  @in_force = proof_only(with_setting(@in_force, latest))
  true
}

pub fn Session.set_terminator(edit self, terminator: [u8]) {
  proved require lexer.is_terminator(terminator)

  @terminator = copy terminator
}

// Returns the statements that bring a new session to this state, in the dump's order.
pub fn Session.restore_script(self) -> List<u8> {
  claim if is_in_order(@in_force) { result == restoring(@in_force, @terminator) }
  claim result.size <= max_script_size

  var settings = @settings.values(), script = List<u8>()
  settings.sort_by(setting => setting.offset)
  proof if is_in_order(@in_force) { sorting_gives_order(self, settings) }
  for done, setting in settings {
    invariant if is_in_order(@in_force) {
      script == @in_force[..done].flat_map(each => each.statement + ";\n")
    }

    invariant 2 * script.size <= 3 * settings[..done].sum(each => each.statement.size)

    script.extend(setting.statement)
    script.extend(";\n")
  }

  if @terminator != ";" { script.extend(concat(["DELIMITER ", @terminator, "\n"])) }
  script
}

// Returns what puts the terminator back, so that the parts can also be loaded in one session.
pub fn Session.closing_script(self) -> [u8] {
  claim result == closing(@terminator)

  if @terminator == ";" { "" } else { "\nDELIMITER ;\n" }
}
