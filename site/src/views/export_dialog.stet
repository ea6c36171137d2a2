import icons { Icon }
import extra/code_view
import widgets/dialog
import widgets/tabs
import ../export/report { CrampedEntry, LinkEntry, OverrideEntry }
import ../export/standalone
import ../export/styles
import ../state/files
import ../state/fitting
import ../state/project
import ./export_lists { CrampedBlocks, DeadLinks, Overrides }

pub view ExportDialog(on.close) {
  live dead = report.link_entries(project.design)
  live cramped = report.cramped_entries(project.design)
  live cramped_blocks = Set.of(@cramped.map(it => it.block_id)).size
  live html = standalone.html(project.design)
  live overrides = report.override_entries(project.design)

  <dialog.Dialog
    class="export"
    aria-label="Export your page"
    aria-describedby="link-verdict cramped-verdict"
    on.close={on.close()}
  >
    <hgroup>
      <h2>"Export your page"</h2>
      <p>
        "It's one HTML file with no scripts. Each breakpoint lists only what differs from the one before."
      </p>
    </hgroup>
    <Figures overrides={@overrides} file_size={@html.size}/>
    <LinkVerdict count={@dead.size}/>
    <CrampedVerdict count={@cramped_blocks}/>
    <Parts dead={@dead} cramped={@cramped} overrides={@overrides} html={@html}/>
    <footer>
      <button on.click={on.close()}>"Close"</button>
      <button class="primary" autofocus on.click={files.download_page()}>
        <Icon name={icons.download}/>"Download index.html"
      </button>
    </footer>
  </dialog.Dialog>
}

view Figures(overrides: List<OverrideEntry>, file_size: Size) {
  <dl class="stats">
    <div><dt>"Differences written"</dt><dd>"{overrides.count(it => it.is_written)}"</dd></div>
    <div><dt>"Repeats left out"</dt><dd>"{overrides.count(it => not it.is_written)}"</dd></div>
    <div><dt>"File size"</dt><dd>"{(F64(file_size) / 1000.0).to_fixed(1)} kB"</dd></div>
  </dl>
}

view LinkVerdict(count: Size) {
  <p id="link-verdict" class="verdict">
    if count == 0 {
      <b class="status success">"No links are dead."</b>
    } else {
      <b class="status danger">"{count.with_noun("link is", "links are")} dead."</b>
    }
    <span class="hint">"Other sites and pages aren't visited."</span>
  </p>
}

view CrampedVerdict(count: Size) {
  <p class="verdict">
    if count == 0 {
      <b id="cramped-verdict" class="status success">"No blocks are cramped."</b>
    } else {
      <b id="cramped-verdict" class="status warning">
        "{count.with_noun("block is", "blocks are")} cramped."
      </b>
    }
    <span class="hint wide-only">"It's an estimate."</span>
    <button class="small" on.click={fitting.fit_page()}>"Fit page"</button>
  </p>
}

table Part  | label: Str {
  links     | "Dead links"
  cramped   | "Cramped"
  overrides | "Overrides"
  rules     | "Layout rules"
  whole     | "Whole file"
}

table first_part(has_dead_links: Bool, is_cramped: Bool) -> Part {
  true  | _     => :links
  false | true  => :cramped
  false | false => :overrides
}

view Parts(
  dead: List<LinkEntry>,
  cramped: List<CrampedEntry>,
  overrides: List<OverrideEntry>,
  html: Text,
) {
  var part = first_part(not dead.is_empty(), not cramped.is_empty())

  <tabs.Tabs
    id="export"
    class="parts"
    aria-label="What to look at"
    items={Part.all}
    selected={@part}
    on.select={@part = value}
  >
    view label(item) { {item.label} }
  </tabs.Tabs>
  <tabs.Panel id="export" class="part">
    match @part {
      :links => <DeadLinks entries={dead}/>
      :cramped => <CrampedBlocks entries={cramped}/>
      :overrides => <Overrides entries={overrides}/>
      :rules => <code_view.Code text={styles.layout_rules(project.design, :media)} language="css"/>
      :whole => <code_view.Code text={html} title="index.html"/>
    }
  </tabs.Panel>
}
