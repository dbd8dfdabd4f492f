// The settings in force, which a part has to repeat because it's loaded in a new session.

part model/settings, proofs/session

import ./lexer

// The most bytes that the statements of the settings in force may add up to.
pub const max_settings_size = 1 << 20

// Restoring them adds two bytes to each, and a DELIMITER line.
pub const max_script_size = max_settings_size * 3 / 2 + 32

// `statement` has no terminator, and `offset` is where it began in the dump.
pub data Setting { statement: List<u8>, offset: Size } where statement.size > "USE".size

// A setting's value is a constant, so the latest statement for each name is all that matters.
//
// It can also restore the settings that were in force at one earlier offset, the mark. Those are
// the ones that were set before it, and the `superseded` ones that have been replaced since.
pub type Session {
  settings: Map<List<u8>, Setting> = Map(),
  size: Size = 0,
  pub readonly terminator: List<u8> = [';'],
  pub readonly in_force: ProofOnly<List<InForce>> = proof_only([]),  // in the order they were set
  pub readonly marked_at: Size = 0,
  superseded: List<Setting> = [],
  pub readonly marked_terminator: List<u8> = [';'],
  pub readonly marked: ProofOnly<List<InForce>> = proof_only([]),  // in force at the mark
}
  claim is_permutation(@in_force, listed(@settings))
  claim lexer.is_terminator(@terminator)
  claim @size == @settings.values().sum(setting => setting.statement.size)
  claim @size <= max_settings_size
  claim is_remembered(@marked, @in_force, @marked_at, @superseded)
  claim lexer.is_terminator(@marked_terminator)
  claim total_size(@marked) <= max_settings_size

pub fn Session.new() -> Session { Session {} }

// Returns false, and changes nothing, if the settings would be too large.
pub fn Session.set(edit self, name: [u8], take setting: Setting) -> Bool {
  require setting.offset >= @marked_at

  // The latest value wins, and no other setting is lost.
  claim if result { @settings.get(name) == old setting } else { identical(self, old self) }
  claim every other: List<u8> {
    if other != name { @settings.get(other) == (old @settings).get(other) }
  }

  // It refuses only what doesn't fit.
  spec freed = if (old @settings).get(name) is some(previous) { previous.statement.size } else { 0 }
  claim result == (old @size - freed + old setting.statement.size <= max_settings_size)

  spec latest = InForce { name, statement: old setting.statement, offset: old setting.offset }
  claim if result { @in_force == with_setting(old @in_force, latest) }
  claim result == (total_size(with_setting(old @in_force, latest)) <= max_settings_size)

  replaced_size = @settings.get(name)?.statement.size else 0
  size = @size - replaced_size + setting.statement.size
  proof size_with_setting(self, name, latest)
  if size > max_settings_size { return false }
  if @settings.get(name) is some(replaced) and replaced.offset < @marked_at {
    @superseded.push(replaced)
  }

  @settings.put(copy name, setting)
  @size = size
  proof putting_keeps_all(@in_force, listed(old @settings), listed(@settings), latest)
  proof setting_keeps_mark(old self, name, latest, @superseded)
  @in_force = proof_only(with_setting(@in_force, latest))
  true
}

pub fn Session.set_terminator(edit self, terminator: [u8]) {
  proved require lexer.is_terminator(terminator)

  @terminator = copy terminator
}

// Moves the mark to `offset`, which is after every setting so far. It copies none of them.
pub fn Session.mark(edit self, offset: Size) {
  require offset >= @marked_at
  claim if every setting in @in_force { setting.offset < offset } { @marked == @in_force }
  claim @marked_at == offset and @marked_terminator == @terminator

  proof marked_are_fewer(self, offset)
  @marked_at = offset
  @superseded.clear()
  if @marked_terminator != @terminator { @marked_terminator = @terminator }
  @marked = proof_only(set_before(@in_force, offset))
}

// Returns the statements that bring a new session to the state at the mark, in the dump's order.
pub fn Session.restore_script(self) -> List<u8> {
  claim if is_in_order(@marked) { result == restoring(@marked, @marked_terminator) }
  claim result.size <= max_script_size

  var settings = @settings.values(), script = List<u8>()
  settings.retain(setting => setting.offset < @marked_at)
  settings.extend(@superseded)
  spec unsorted = settings
  settings.sort_by(setting => setting.offset)
  proof marked_are_gathered(self, unsorted, settings)
  proof if is_in_order(@marked) { sorting_gives_order(@marked, settings) }
  for done, setting in settings {
    invariant if is_in_order(@marked) {
      script == @marked[..done].flat_map(each => each.statement + ";\n")
    }

    invariant 2 * script.size <= 3 * settings[..done].sum(each => each.statement.size)

    script.extend(setting.statement)
    script.extend(";\n")
  }

  if @marked_terminator != ";" {
    script.extend(concat(["DELIMITER ", @marked_terminator, "\n"]))
  }

  script
}

// Returns what puts a terminator back, so that the parts can also be loaded in one session.
pub fn closing_script(terminator: [u8]) -> [u8] {
  claim result == closing(terminator)

  if terminator == ";" { "" } else { "\nDELIMITER ;\n" }
}
