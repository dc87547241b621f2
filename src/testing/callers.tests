// Who may call the server in a scene, where they find it, and the files that hold their keys.
import net
import ../keys { Caller, Key, Name }
import ./samples { bad_stations, good_stations }

pub const server_port: net.Port = 8090

// This is for whatever stands between a caller and the server.
pub const relay_port: net.Port = 9000

pub const usual_callers = studio_and(good_stations + bad_stations)

pub fn key_of(name: Name) -> Key { "the-secret-key-of-{name}" }

pub fn broadcaster(name: Name) -> Caller { Caller { role: :broadcaster, name, key: key_of(name) } }

pub fn studio_and(stations: [Name]) -> List<Caller> {
  [broadcaster("studio")] + stations.map(name => Caller { role: :station, name, key: key_of(name) })
}

pub fn keys_file(callers: [Caller] = usual_callers) -> Text {
  callers.map(caller => "{caller.role.name} {caller.name} {caller.key}\n").join("")
}

// The paths and contents of the server's keys file, and of each caller's own.
pub fn key_files(callers: [Caller]) -> List<(Text, Text)> {
  var files = callers.map(caller => ("{caller.name}.key", keys_file([caller])))
  files.push(("keys", keys_file(callers)))
  files
}
