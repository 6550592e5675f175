// Fields for the names of teams, players and arenas, which offer those that are already in the log.
import text_search
import widgets/combobox { Option }
import ../rules/series { Side }
import ../rules/spellings { without_spaces }

const most_suggestions = 50

fn suggestions(known: [Text], typed: Str) -> List<Text> {
  sought = without_spaces(typed)
  found = known.filter(name => text_search.contains(without_spaces(name), sought))
  found[..min(found.size, most_suggestions)]
}

fn options(names: [Text]) -> List<Option> { names.map(name => Option { value: name, label: name }) }

// A `prefix` goes before the label for screen readers, to tell one game's fields from another's.
pub view NameField(
  label: Text,
  text: Text,
  known: List<Text>,
  prefix: Text = "",
  side: Side? = none,
  unknown: Text = "This name is new to the log.",
  on.input: Text,
) {
  <div class="names" data-side={side?.name}>
    <span>{label}</span>
    <combobox.Combobox
      aria-label="{prefix}{label}"
      text={text}
      options={suggestions(known, text)}
      no_options={unknown}
      on.input={on.input(value)}
      on.pick={on.input(value)}
    >
      view row(name) { {name} }
    </combobox.Combobox>
  </div>
}

pub view NamesField(
  label: Text,
  chosen: List<Text>,
  known: List<Text>,
  prefix: Text = "",
  side: Side? = none,
  allows_new: Bool = false,
  on.change: List<Text>,
) {
  var typed = ""

  <div class="names" data-side={side?.name}>
    <span>{label}</span>
    <combobox.MultiSelect
      aria-label="{prefix}{label}"
      allows_custom={allows_new}
      chosen={options(chosen)}
      options={options(suggestions(known, @typed))}
      on.search={@typed = value}
      on.change={on.change(value.map(option => option.value))}
    />
  </div>
}
