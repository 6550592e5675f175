// Streaks for the Broadcast: the frame round every screen.
import calls { CallError }
import icons { Icon }
import router
import widgets/tooltips
import ./state/results
import ./views/desk_screen

pub view Layout(children: view()) {
  live screen = router.segments().first() else ""

  <div class="shell">
    <header class="dark">
      <a class="brand" href="/"><Icon name={icons.flame}/>"Streaks for the Broadcast"</a>
      <nav>
        <a href="/" aria-current={if @screen == "" { "page" }}>
          <Icon name={icons.swords}/>"Match desk"
        </a>
      </nav>
    </header>
    <main class="flow">
      if results.is_loading {
        <p class="empty" aria-busy="true">"Opening the log…"</p>
      } else {
        children()
      }
    </main>
    <tooltips.Tooltips/>
  </div>
}

view NotFound(error: CallError) at else in Layout {
  <title>"Not found"</title>
  <div class="empty"><h1>{error.message}</h1><a href="/">"Go to the match desk"</a></div>
}
