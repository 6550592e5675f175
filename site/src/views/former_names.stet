// Each former name, with the name that it now means.
import ../state/names
import ../wording/english

pub view FormerNameList() {
  live all = names.former.all()

  if not @all.is_empty() {
    <section aria-label="Former names">
      <h2>"Former names"</h2>
      <p class="muted">
        "Each means the current name in the form, in an import and in a search. Forgetting one frees it for a newcomer, and changes no result."
      </p>
      <ul class="list" tabindex="-1">
        for name in @all {
          <li>
            <div>
              <span>"{name.former} is now " <b>{name.current}</b></span>
              <small>{english.name_kind(name.kind)}</small>
            </div>
            <button
              class="ghost small"
              aria-label="Forget the {name.kind.name} name {name.former}"
              on.click={names.forget([name])}
            >
              "Forget"
            </button>
          </li>
        }
      </ul>
    </section>
  }
}
