// Who may use the server. Each caller shares a key with it.

const max_name_size = 32
const min_key_size = 16
const name_characters = ascii_set("abcdefghijklmnopqrstuvwxyz0123456789-_")

pub type Name = Text
  where 1 <= it.size <= max_name_size and it.bytes.all(c => name_characters.has(c)),
    "has to be 1 to 32 of a-z, 0-9, - and _"

pub type Key = Text where it.size >= min_key_size

pub type Role = broadcaster | station

pub data Caller { role: Role, name: Name, key: Key }

pub type Keys { pub readonly by_name: Map<Name, Caller>, pub readonly stations: Set<Name> }
  claim every name: Name {
    @stations.has(name) == (@by_name.get(name)?.role == :station)
  }
  claim every name, caller in @by_name { caller.name == name }
  // Callers who shared a key could sign in each other's names.
  claim every name, caller in @by_name {
    every other_name, other in @by_name { other_name == name or other.key != caller.key }
  }

pub data BadLine { number: Int, problem: LogLine }

BadLine is Shown {
  fn text(self) -> LogLine { "line {@number} of the keys file {@problem}" }
}

// Reads lines of the form `ROLE NAME KEY`. Blank lines are skipped, as are those that begin with #.
pub fn parse(text: Str) -> Keys {
  // Each caller's role, name and key come from one line, which isn't a comment.
  claim if succeeds {
    every _, caller in result.by_name {
      any line in text.lines() { describes(line, caller) }
    }
  }

  var keys = Map<Name, Caller>()
  for index, line in text.lines() {
    if line.is_blank() or line.starts_with("#") { continue }
    number = index + 1
    [role, name, key] = line.words().list()[..]
      else fail BadLine { number, problem: "isn't ROLE NAME KEY" }

    caller = Caller {
      role: Role.from_name(role) else fail BadLine { number, problem: "has an unknown role" },
      name: Name.of(name) else fail BadLine { number, problem: "has a bad name" },
      key: Key.of(key) else fail BadLine { number, problem: "has a key of under 16 bytes" },
    }

    if keys.any((_, other) => other.name == name or other.key == key) {
      fail BadLine { number, problem: "repeats a name or a key" }
    }

    keys[caller.name] = caller
  }

  stations = Set.of(keys.keys().filter(name => keys.get(name)?.role == :station))
  Keys { by_name: keys, stations }
}

spec fn describes(line: [u8], caller: Caller) -> Bool {
  words = line.word_list()
  not line.starts_with("#")
    and words.size == 3
    and words[0] == caller.role.name
    and words[1] == caller.name
    and words[2] == caller.key
}
