// A lodge's shared record of Quran recitation. The rules are in rules/, what's saved is in
// state.stet, and the screens are in views/.
import calls { CallError }
import site
import widgets/dialog
import ./rules/record { Record }
import ./state
import ./views/frame { Frame }
import ./views/gathering_screen
import ./views/lodge_menu
import ./views/log_screen
import ./views/members_screen
import ./views/pledges_screen
import ./views/reading_screen

// On every screen, including any that's added later, a recitation is only struck out after a yes.
claim before Record.strike(_, _) { dialog.confirm returned true }
claim before Record.strike(_, _) { state.confirm returned true }

// Nor is the record replaced without one, unless it's the example, untouched.
claim before state.replace_lodge(_, _) { lodge_menu.may_replace returned true }

// Every question is asked in the way that notices if the record changes before it's answered.
claim never uses dialog.confirm except [state.confirm]

// Nothing is saved but by a change that can be undone, or by undoing one.
claim never uses Storage.set except [state.change, state.step_back]

// A secretary may have no connection at a gathering.
const config = site.Config { offline: site.Offline { files: ["star.svg"] } }

view NotFound(error: CallError) at else in Frame {
  <title>"Not found"</title>
  <h1>{error.message}</h1>
  <p><a href="/">"Go to the current reading"</a></p>
}
