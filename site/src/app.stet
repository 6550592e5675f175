// Streaks for the Broadcast: the frame round every screen.
import calls { CallError }
import icons { Icon }
import router
import widgets/dialog
import widgets/toasts
import widgets/tooltips
import ./state/editor
import ./state/on_air
import ./state/results
import ./state/voice
import ./views/desk_screen
import ./views/on_air_screen
import ./views/results_screen
import ./views/notices { AiringNotice, DoubtNotices, StorageNotice }
import ./views/series_form { SeriesForm }
import ./views/sheet_screen
import ./wording/language { Language }

pub view Layout(children: view()) {
  live screen = router.segments().first() else ""

  <div class="shell">
    <header class="dark">
      <a class="brand" href="/"><Icon name={icons.flame}/>"Streaks for the Broadcast"</a>
      <nav>
        <NavLink to="/" is_current={@screen == ""} icon={icons.swords}>"Match desk"</NavLink>
        <NavLink to="/sheet" is_current={@screen == "sheet"} icon={icons.scroll_text}>
          "Cue sheet"
        </NavLink>
        <NavLink to="/results" is_current={@screen == "results"} icon={icons.list_ordered}>
          "Results"
        </NavLink>
        <NavLink to="/on-air" is_current={@screen == "on-air"} icon={icons.radio}>"On air"</NavLink>
      </nav>
      <LanguagePicker/>
    </header>
    <main class="flow">
      if results.is_loading or on_air.is_loading {
        <p class="empty" aria-busy="true">"Opening the log…"</p>
      } else {
        <DoubtNotices/>
        <StorageNotice/>
        <AiringNotice/>
        children()
      }
    </main>
    if editor.opened is some(entry) { <SeriesForm key={entry.id} opened={entry}/> }
    <dialog.ConfirmDialog/>
    <toasts.ToastList/>
    <tooltips.Tooltips/>
  </div>
}

view NavLink(to: Href, is_current: Bool, icon: icons.Drawing, children: view()) {
  <a href={to} aria-current={if is_current { "page" }}>
    <Icon name={icon}/>children()
  </a>
}

view LanguagePicker() {
  <div class="segmented languages" role="group" aria-label="Language of the sentences">
    for language in Language.all {
      <button
        aria-label="Sentences in {language.label}"
        aria-pressed={language == voice.current}
        data-tip="Sentences in {language.label}"
        on.click={voice.choose(language)}
      >
        {language.code}
      </button>
    }
  </div>
}

view NotFound(error: CallError) at else in Layout {
  <title>"Not found"</title>
  <div class="empty"><h1>{error.message}</h1><a href="/">"Go to the match desk"</a></div>
}
