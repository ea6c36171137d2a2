// The panel for the selected block.
import icons
import widgets/tabs
import ../rules/blocks { Block }
import ../rules/cramped
import ../state/arranging
import ../state/fitting
import ../state/overrides
import ../state/project
import ../state/workspace { Panel }
import ./breakpoint_bar { DeviceIcon }
import ./content_panel { ContentPanel }
import ./icon_button { IconButton }
import ./setting_row { SettingRow }

pub view Inspector() {
  <aside class="inspector" aria-label="Inspector">
    if workspace.selected is some(block) {
      <header>
        <h2>{project.design.name_of(block)}</h2>
        <button class="small fit" on.click={fitting.fit_selected()}>"Fit block"</button>
        <IconButton
          label="Duplicate"
          icon={icons.copy_icon}
          on.click={arranging.duplicate_selected()}
        />
        <IconButton
          label="Delete from every width"
          icon={icons.trash_2}
          on.click={arranging.delete_selected()}
        />
      </header>
      <tabs.Tabs
        id="panels"
        class="sections"
        aria-label="What to change"
        items={Panel.all}
        selected={workspace.panel}
        on.select={workspace.show_panel(value)}
      >
        view label(panel) { {panel.label} }
      </tabs.Tabs>
      <tabs.Panel id="panels" class="panel">
        match workspace.panel {
          :layout => <LayoutPanel block={block} key={block.id}/>
          :content => <ContentPanel block={block} key={block.id}/>
        }
      </tabs.Panel>
    } else {
      <p class="empty">"Click a block in the preview to change it."</p>
    }
  </aside>
}

view LayoutPanel(block: Block) {
  live count = overrides.count(block, workspace.at)
  live excesses = cramped.excesses(project.cascade, block, workspace.at)

  <div class="scope at-{workspace.at}">
    <div class="place">
      <DeviceIcon at={workspace.at}/>
      <b>"Editing {workspace.breakpoint_name}"</b>
      if @count > 0 {
        <button class="link" on.click={overrides.clear(block.slots())}>
          "Clear {@count.with_noun("override", "overrides")}"
        </button>
      }
    </div>
    <p class="hint">
      {reach_of_edits(workspace.at == 0, workspace.at == project.cascade.count() - 1)}
    </p>
  </div>
  for slot in block.slots() key slot.setting { <SettingRow slot={slot} excesses={@excesses}/> }
}

table reach_of_edits(is_widest: Bool, is_narrowest: Bool) -> Str {
  true  | true  => "Changes apply to every width."
  true  | false => "Changes flow to narrower widths, until one of those overrides them."
  false | false => "Changes flow to narrower widths until they're overridden, and never to wider ones."
  false | true  => "Changes stay here. Whatever you leave alone is inherited from wider widths."
}
