// What surrounds every screen.
import icons { Icon }
import router
import ../state

pub view Frame(children: view()) {
  <div class="shell">
    <header>
      <a class="brand" href="/"><img src="/star.svg" alt=""/><span>{state.lodge.name}</span></a>
      <nav aria-label="Screens">
        <a href="/" aria-current={current("")}><Icon name={icons.book_open}/>"Readings"</a>
      </nav>
    </header>
    <main class="flow">children()</main>
  </div>
}

fn current(screen: Str) -> Text? {
  if (router.segments().first() else "") == screen { "page" } else { none }
}
