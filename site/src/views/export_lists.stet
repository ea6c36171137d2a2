// The tables in Export's dialog.
import fields
import extra/data_table { Column }
import ../export/report { CrampedEntry, LinkEntry, OverrideEntry }
import ../state/mending

pub view DeadLinks(entries: List<LinkEntry>) {
  live columns = [
    data_table.column("block", "Block", sortable: false, width: 150),
    data_table.column("words", "Link", sortable: false, width: 220, cell_class: "wrapped"),
    data_table.column("reason", "Why it's dead", sortable: false, cell_class: "wrapped"),
  ]

  <ListToMend
    label="Dead links"
    class="dead-links"
    empty="There's nothing to mend."
    entries={entries}
    id_of={entry => entry.id}
    columns={@columns}
    button_field="words"
    name_of={entry => "{entry.words} in {entry.block}"}
    on.choose={mending.go_to_link(value.block_id, value.id)}
  />
}

pub view CrampedBlocks(entries: List<CrampedEntry>) {
  live columns = [
    data_table.column("block", "Block", sortable: false, width: 170),
    data_table.column("breakpoint", "Breakpoint", sortable: false, width: 200),
    data_table.column(
      "settings",
      "Settings (and their limits)",
      sortable: false,
      cell_class: "wrapped",
    ),
  ]

  <ListToMend
    label="Cramped blocks"
    class="cramped-blocks"
    empty="There's nothing to fit."
    entries={entries}
    id_of={entry => entry.id}
    columns={@columns}
    button_field="block"
    name_of={entry => "{entry.block} on {entry.breakpoint}"}
    on.choose={mending.go_to_cramped(value.block_id, value.at)}
  >
    view other_cell(entry, field, text) {
      if field == "breakpoint" { <b class="source at-{entry.at}">{text}</b> } else { {text} }
    }
  </ListToMend>
}

// Each row has a button, in the column for `button_field`, that covers the row and chooses it.
view ListToMend<T: fields.Fields + Owned + Copy>(
  label: Str,
  empty: Str,
  entries: List<T>,
  id_of: fn(T) -> Text,
  columns: [Column],
  button_field: Str,
  name_of: fn(T) -> Text,
  other_cell: view(T, Text, Text) = view(_, _, text) { {text} },
  on.choose: T,
  ...div,
) {
  live table = data_table.table(entries, id_of, columns, is_paged: false)

  <data_table.Table table={@table} label={label} empty={empty} ...>
    view cell(entry, field) {
      text = @table.cell_text(entry, field)
      if field == button_field {
        <button
          class="link row-link"
          aria-label="Mend {name_of(entry)}"
          on.click={on.choose(entry)}
        >
          {text}
        </button>
      } else {
        other_cell(entry, field, text)
      }
    }
  </data_table.Table>
}

// Those that are left out come first, since they're the ones that someone may wonder about.
pub view Overrides(entries: List<OverrideEntry>) {
  live columns = [
    data_table.column("breakpoint", "Breakpoint"),
    data_table.column("block", "Block"),
    data_table.column("setting", "Setting"),
    data_table.column("change", "Inherited → own", sortable: false),
    data_table.column("is_written", "In the export"),
  ]
  live table = data_table.table(
    entries,
    entry => entry.id,
    @columns,
    default_sort: "is_written",
    is_paged: false,
  )

  <data_table.Table
    table={@table}
    label="Overrides"
    class="overrides"
    empty="No narrower width overrides anything."
  >
    view cell(entry, field) {
      match field {
        "breakpoint" => <b class="source at-{entry.at}">{entry.breakpoint}</b>
        "is_written" if entry.is_written => "Written"
        "is_written" => <span class="badge warning">"Left out"</span>
        else => "{@table.cell_text(entry, field)}"
      }
    }
  </data_table.Table>
}
