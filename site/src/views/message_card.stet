// The message for the lodge, ready to copy into a chat.
import icons { Icon }
import locale
import widgets/toasts
import ../rules/message
import ../state

pub view MessageCard() {
  live text = message.compose(
    state.lodge,
    state.readings,
    day => locale.date(day, :month_and_day),
    state.today,
  )

  action copy_text() {
    skip if running

    state.update_today()
    if await Clipboard.write(@text) {
      toasts.show("The message was copied.")
    } else {
      toasts.show(
        "This browser wouldn’t copy it. Select the text and copy it yourself.",
        kind: :error,
      )
    }
  }

  <div class="card stack">
    <h2>"Tell the lodge"</h2>
    <p class="muted">"This lists the pledges that you’ve logged."</p>
    <p class="message">{@text}</p>
    <button on.click={copy_text()}><Icon name={icons.clipboard_copy}/>"Copy the message"</button>
  </div>
}
