// The ranked facts, and the ways to narrow them.
import ../rules/kind { Kind, kind_of }
import ../rules/lookup { finds_by_former_name, finds_sentence }
import ../state/desk
import ../state/names
import ../state/voice
import ./fact_card { FactCard }

const page_size = 12

pub view FactList() {
  var kind: Kind? = none
  var typed = ""
  var limit = page_size

  live matching = desk.facts.filter(ranked => {
    (sentence, scope) = (voice.line(ranked.fact).sentence(), ranked.fact.scope)
    finds_sentence(@typed, sentence, scope.names())
      or finds_by_former_name(@typed, sentence, scope, names.former)
  })

  live listed = @matching.filter(ranked => @kind is none or @kind == kind_of(ranked.fact))
  live left = max(0, @listed.size - @limit)

  <section class="findings" aria-label="Facts">
    <div class="filters">
      <div class="segmented kinds" role="group" aria-label="Kind of fact">
        <button aria-pressed={@kind is none} on.click={@kind = none}>
          "All " <small>{@matching.size}</small>
        </button>
        for each in Kind.all {
          <button aria-pressed={@kind == each} on.click={@kind = each}>
            "{each.plural} "
            <small>{@matching.count(ranked => kind_of(ranked.fact) == each)}</small>
          </button>
        }
      </div>
      <input
        type="search"
        aria-label="Find a fact"
        placeholder="Player, arena…"
        value={edit @typed}
      />
    </div>
    if desk.facts.is_empty() {
      <p class="empty">
        "Nothing stands out for this match yet. Streaks show from three in a row."
      </p>
    } else if @listed.is_empty() {
      <p class="empty">"No facts match."</p>
    }
    <ol class="facts" tabindex="-1">
      for ranked in @listed[..@listed.size - @left] key ranked.story { <FactCard ranked={ranked}/> }
    </ol>
    if @left > 0 {
      <button class="more" on.click={@limit += page_size}>"Show more ({@left} left)"</button>
    }
  </section>
}
