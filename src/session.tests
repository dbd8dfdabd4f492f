type Step = set(name: Int, value: u8) | change_terminator | mark

test "it restores what was in force at the mark, whatever came later" (steps: List<Step>) {
  var session = Session.new(), in_force = List<(Text, Text)>(), expected = ""
  for offset, step in steps {
    match step {
      :set(number, value) => {
        name = "n{number.floor_mod(3)}"
        statement = "set {name} = {value}"
        expect session.set(name, Setting { statement: copy statement.bytes, offset })
        in_force.retain(setting => setting.0 != name)
        in_force.push((name, statement))
      }
      :change_terminator =>
        session.set_terminator(if session.terminator == ";" { "$$" } else { ";" })
      :mark => {
        session.mark(offset)
        expected = in_force.map(setting => setting.1 + ";\n").join("")
        if session.terminator != ";" { expected += "DELIMITER $$\n" }
      }
    }

    expect session.restore_script() == expected.bytes
    expect session.superseded.size <= 3
  }
}
