// A lodge's shared record of Quran recitation. The rules are in rules/, what's saved is in
// state.stet, and the screens are in views/.
import calls { CallError }
import site
import ./views/frame { Frame }
import ./views/gathering_screen
import ./views/log_screen
import ./views/members_screen
import ./views/pledges_screen
import ./views/reading_screen

// A secretary may have no connection at a gathering.
const config = site.Config { offline: site.Offline { files: ["star.svg"] } }

view NotFound(error: CallError) at else in Frame {
  <title>"Not found"</title>
  <h1>{error.message}</h1>
  <p><a href="/">"Go to the current reading"</a></p>
}
