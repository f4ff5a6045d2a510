// What surrounds every screen.
import icons { Icon }
import router
import widgets/dialog
import widgets/toasts
import widgets/tooltips
import ../state
import ./completion { Completion }
import ./lodge_menu { LodgeDialogs, LodgeMenu, Notices }

pub view Frame(children: view()) {
  <div class="shell">
    <header>
      <a class="brand" href="/"><img src="/star.svg" alt=""/><span>{state.lodge.name}</span></a>
      <nav aria-label="Screens">
        <a href="/" aria-current={current("")}><Icon name={icons.book_open}/>"Readings"</a>
        <a href="/pledges" aria-current={current("pledges")}>
          <Icon name={icons.hand_heart}/>
          "Pledges"
          <LateCount/>
        </a>
        <a href="/gathering" aria-current={current("gathering")}>
          <Icon name={icons.moon_star}/>"Gathering"
        </a>
        <a href="/members" aria-current={current("members")}><Icon name={icons.users}/>"Members"</a>
        <a href="/log" aria-current={current("log")}><Icon name={icons.scroll_text}/>"Log"</a>
      </nav>
      <div class="row">
        <button
          class="ghost icon"
          aria-label="Undo the last change"
          data-tip="Undo the last change"
          disabled={not state.can_undo}
          on.click={state.undo_last_change()}
        >
          <Icon name={icons.undo_2}/>
        </button>
        <LodgeMenu/>
      </div>
    </header>
    <main class="flow">
      <Notices/>
      children()
    </main>
    <LodgeDialogs/>
    <Completion/>
    <dialog.ConfirmDialog/>
    <toasts.ToastList/>
    <tooltips.Tooltips/>
  </div>
}

view LateCount() {
  if state.late_pledges > 0 {
    <span class="late-count">"{state.late_pledges}" <span class="sr-only">" late"</span></span>
  }
}

fn current(screen: Str) -> Text? {
  if (router.segments().first() else "") == screen { "page" } else { none }
}
