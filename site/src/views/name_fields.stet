// Fields for the names of teams, players and arenas, which offer those that are already in the log.
import text_search
import widgets/combobox { Option }
import ../rules/series { NameKind, Side }
import ../rules/spellings { without_spaces }
import ../state/names
import ../state/results

const most_suggestions = 50

fn suggestions(kind: NameKind, typed: Str) -> List<Text> {
  sought = without_spaces(typed)
  found = results.names_of(kind).filter(name => {
    ([name] + names.former.of(kind, name)).any(
      it => text_search.contains(without_spaces(it), sought)
    )
  })

  found[..min(found.size, most_suggestions)]
}

fn options(all: [Text]) -> List<Option> { all.map(name => Option { value: name, label: name }) }

// A `prefix` goes before the label for screen readers, to tell one game's fields from another's.
pub view NameField(
  label: Text,
  text: Text,
  kind: NameKind,
  prefix: Text = "",
  side: Side? = none,
  unknown: Text = "This name is new to the log.",
  on.input: Text,
) {
  <div class="names" data-side={side?.name}>
    <span>{label}</span>
    <combobox.Combobox
      aria-label="{prefix}{label}"
      text={text}
      options={suggestions(kind, text)}
      no_options={unknown}
      on.input={on.input(value)}
      on.pick={on.input(value)}
    >
      view row(name) { {name} }
    </combobox.Combobox>
  </div>
}

pub view NamesField(
  label: Text,
  chosen: List<Text>,
  kind: NameKind,
  prefix: Text = "",
  side: Side? = none,
  allows_new: Bool = false,
  on.change: List<Text>,
) {
  var typed = ""

  <div class="names" data-side={side?.name}>
    <span>{label}</span>
    <combobox.MultiSelect
      aria-label="{prefix}{label}"
      allows_custom={allows_new}
      chosen={options(chosen)}
      options={options(suggestions(kind, @typed))}
      on.search={@typed = value}
      on.change={on.change(value.map(option => option.value))}
    />
  </div>
}
