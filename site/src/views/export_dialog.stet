import icons { Icon }
import extra/code_view
import extra/data_table
import widgets/dialog
import widgets/tabs
import ../export/report { CrampedEntry, Entry, LinkEntry }
import ../export/standalone
import ../export/styles
import ../state/files
import ../state/fitting
import ../state/mending
import ../state/project

table Part  | label: Str {
  links     | "Dead links"
  cramped   | "Cramped"
  overrides | "Overrides"
  rules     | "Layout rules"
  whole     | "Whole file"
}

table first_part(has_dead_links: Bool, is_cramped: Bool) -> Part {
  true  | _     => :links
  false | true  => :cramped
  false | false => :overrides
}

pub view ExportDialog(on.close) {
  live dead = report.link_entries(project.design)
  live cramped = report.cramped_entries(project.design)
  live cramped_blocks = Set.of(@cramped.map(it => it.block_id)).size
  var part = first_part(not @dead.is_empty(), not @cramped.is_empty())
  live html = standalone.html(project.design)
  live entries = report.entries(project.design)

  <dialog.Dialog
    class="export"
    aria-label="Export your page"
    aria-describedby="link-verdict cramped-verdict"
    on.close={on.close()}
  >
    <hgroup>
      <h2>"Export your page"</h2>
      <p>
        "It's one HTML file with no scripts. Each breakpoint lists only what differs from the one before."
      </p>
    </hgroup>
    <dl class="stats">
      <div><dt>"Differences written"</dt><dd>"{@entries.count(it => it.is_written)}"</dd></div>
      <div><dt>"Repeats left out"</dt><dd>"{@entries.count(it => not it.is_written)}"</dd></div>
      <div><dt>"File size"</dt><dd>"{(F64(@html.size) / 1000.0).to_fixed(1)} kB"</dd></div>
    </dl>
    <p id="link-verdict" class="verdict">
      if @dead.is_empty() {
        <b class="status success">"No links are dead."</b>
      } else {
        <b class="status danger">"{@dead.size.with_noun("link is", "links are")} dead."</b>
      }
      <span class="hint">"Other sites and pages aren't visited."</span>
    </p>
    <p class="verdict">
      if @cramped_blocks == 0 {
        <b id="cramped-verdict" class="status success">"No blocks are cramped."</b>
      } else {
        <b id="cramped-verdict" class="status warning">
          "{@cramped_blocks.with_noun("block is", "blocks are")} cramped."
        </b>
      }
      <span class="hint wide-only">"It's an estimate."</span>
      <button class="small" on.click={fitting.fit_page()}>"Fit page"</button>
    </p>
    <tabs.Tabs
      id="export"
      class="parts"
      aria-label="What to look at"
      items={Part.all}
      selected={@part}
      on.select={@part = value}
    >
      view label(item) { {item.label} }
    </tabs.Tabs>
    <tabs.Panel id="export" class="part">
      match @part {
        :links => <DeadLinks entries={@dead}/>
        :cramped => <CrampedBlocks entries={@cramped}/>
        :overrides => <Overrides entries={@entries}/>
        :rules => <code_view.Code
          text={styles.layout_rules(project.design, :media)}
          language="css"
        />
        :whole => <code_view.Code text={@html} title="index.html"/>
      }
    </tabs.Panel>
    <footer>
      <button on.click={on.close()}>"Close"</button>
      <button class="primary" autofocus on.click={files.download_page()}>
        <Icon name={icons.download}/>"Download index.html"
      </button>
    </footer>
  </dialog.Dialog>
}

view DeadLinks(entries: List<LinkEntry>) {
  live columns = [
    data_table.column("block", "Block", sortable: false, width: 150),
    data_table.column("words", "Link", sortable: false, width: 220, cell_class: "wrapped"),
    data_table.column("reason", "Why it's dead", sortable: false, cell_class: "wrapped"),
  ]
  live table = data_table.table(entries, entry => entry.id, @columns, is_paged: false)

  <data_table.Table
    table={@table}
    label="Dead links"
    class="dead-links"
    empty="There's nothing to mend."
  >
    view cell(entry, field) {
      if field == "words" {
        <button
          class="link row-link"
          aria-label="Mend {entry.words} in {entry.block}"
          on.click={mending.go_to_link(entry.block_id, entry.id)}
        >
          {entry.words}
        </button>
      } else {
        "{@table.cell_text(entry, field)}"
      }
    }
  </data_table.Table>
}

view CrampedBlocks(entries: List<CrampedEntry>) {
  live columns = [
    data_table.column("block", "Block", sortable: false, width: 170),
    data_table.column("breakpoint", "Breakpoint", sortable: false, width: 200),
    data_table.column(
      "settings",
      "Settings (and their limits)",
      sortable: false,
      cell_class: "wrapped",
    ),
  ]
  live table = data_table.table(entries, entry => entry.id, @columns, is_paged: false)

  <data_table.Table
    table={@table}
    label="Cramped blocks"
    class="cramped-blocks"
    empty="There's nothing to fit."
  >
    view cell(entry, field) {
      match field {
        "block" => <button
          class="link row-link"
          aria-label="Mend {entry.block} on {entry.breakpoint}"
          on.click={mending.go_to_cramped(entry.block_id, entry.at)}
        >
          {entry.block}
        </button>
        "breakpoint" => <b class="source at-{entry.at}">{entry.breakpoint}</b>
        else => "{@table.cell_text(entry, field)}"
      }
    }
  </data_table.Table>
}

// Those that are left out come first, since they're the ones that someone may wonder about.
view Overrides(entries: List<Entry>) {
  live columns = [
    data_table.column("breakpoint", "Breakpoint"),
    data_table.column("block", "Block"),
    data_table.column("setting", "Setting"),
    data_table.column("change", "Inherited → own", sortable: false),
    data_table.column("is_written", "In the export"),
  ]
  live table = data_table.table(
    entries,
    entry => entry.id,
    @columns,
    default_sort: "is_written",
    is_paged: false,
  )

  <data_table.Table
    table={@table}
    label="Overrides"
    class="overrides"
    empty="No narrower width overrides anything."
  >
    view cell(entry, field) {
      match field {
        "breakpoint" => <b class="source at-{entry.at}">{entry.breakpoint}</b>
        "is_written" if entry.is_written => "Written"
        "is_written" => <span class="badge warning">"Left out"</span>
        else => "{@table.cell_text(entry, field)}"
      }
    }
  </data_table.Table>
}
