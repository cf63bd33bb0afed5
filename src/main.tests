// Scenes run the real main on a simulated network, disk and clock.
import server/scenarios
import ./district { District, Morning, Team, hired, signed_in }  // so that stet eval has them

with scenarios

// Starts an empty server and runs a scene. `stet eval` does too, but only while `scene` is this
// function's one parameter.
pub fn play(scene: fn()) { scenarios.run(main, settings: settings(), scene) }

// The same, on what an older release saved. `saved` is an embedded copy of its data folder.
pub fn play_on_old_data(saved: [(Str, [u8])], scene: fn()) {
  paths = saved.map(((name, _)) => "data/{name}")
  var files = List<(Str, [u8])>()
  for i, (_, bytes) in saved { files.push((paths[i], bytes)) }
  scenarios.run(main, settings: settings(), files: files, scene)
}

fn settings() -> List<Text> {
  [
    "ADMIN_EMAIL=manager@example.com",
    "ADMIN_PASSWORD=a-password",
    "SMTP={scenarios.mail_relay_address("smtp")}",
    "MAIL_FROM=app@example.com",
    "SITE_URL=https://app.example",
  ]
}
