// The settings in force as a plain list, and the text that restores them. Only claims use this.
part of session

pub spec data InForce { name: List<u8>, statement: List<u8>, offset: Int }

// The latest setting replaces the one of its name, and comes after all the others.
pub spec fn with_setting(settings: [InForce], latest: InForce) -> [InForce] {
  settings.filter(setting => setting.name != latest.name) + [latest]
}

pub spec fn total_size(settings: [InForce]) -> Int {
  settings.sum(setting => setting.statement.size)
}

pub spec fn is_in_order(settings: [InForce]) -> Bool {
  every j in 0..settings.size {
    every i in 0..j { settings[i].offset < settings[j].offset }
  }
}

// Each setting, ended as a new session expects, and then the terminator.
pub spec fn restoring(settings: [InForce], terminator: [u8]) -> [u8] {
  settings.flat_map(setting => setting.statement + ";\n")
    + if terminator == ";" { "" } else { "DELIMITER " + terminator + "\n" }
}

pub spec fn closing(terminator: [u8]) -> [u8] {
  if terminator == ";" { "" } else { "\nDELIMITER ;\n" }
}
