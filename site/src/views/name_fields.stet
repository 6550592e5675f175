// Fields for the names of teams, players and arenas, which offer those that are already in the log.
import text_search
import widgets/combobox { Option }
import ../rules/series { Side }

const most_suggestions = 50

fn suggestions(known: [Text], typed: Str) -> List<Text> {
  found = known.filter(name => text_search.contains(name, typed.trim()))
  found[..min(found.size, most_suggestions)]
}

fn options(names: [Text]) -> List<Option> { names.map(name => Option { value: name, label: name }) }

pub view NamesField(
  label: Text,
  chosen: List<Text>,
  known: List<Text>,
  side: Side? = none,
  on.change: List<Text>,
) {
  var typed = ""

  <div class="names" data-side={side?.name}>
    <span>{label}</span>
    <combobox.MultiSelect
      aria-label={label}
      chosen={options(chosen)}
      options={options(suggestions(known, @typed))}
      on.search={@typed = value}
      on.change={on.change(value.map(option => option.value))}
    />
  </div>
}
