import icons { Icon }
import uploads
import widgets/menus
import ../rules/design { Design }
import ../rules/sample
import ../state/files
import ../state/project
import ../state/workspace
import ./icon_button { IconButton }

pub view TopBar() {
  <header class="top-bar">
    <img src="/icon.svg" alt="" width="22" height="22"/>
    <b class="wide-only">"Downstream"</b>
    <SaveStatus/>
    <div class="buttons">
      <IconButton
        label="Undo"
        icon={icons.undo_2}
        disabled={not project.can_undo}
        on.click={project.step_back()}
      />
      <IconButton
        label="Redo"
        icon={icons.redo_2}
        disabled={not project.can_redo}
        on.click={project.step_forward()}
      />
      <uploads.FileButton
        class="ghost icon small"
        aria-label="Open a design"
        data-tip="Open a design"
        accept=".json"
        multiple={false}
        on.files={for file in value { files.open_design(file) }}
      >
        <Icon name={icons.folder_open}/>
      </uploads.FileButton>
      <MoreMenu/>
      <button class="primary" on.click={workspace.show_overlay(:exporting)}>
        <Icon name={icons.download}/>"Export"
      </button>
    </div>
  </header>
}

view MoreMenu() {
  <menus.Menu class="ghost icon small" aria-label="More">
    view label() { <Icon name={icons.ellipsis}/> }
    <menus.MenuItem on.click={files.download_design()}>"Save the design to a file"</menus.MenuItem>
    if project.unread is some(text) {
      <menus.MenuItem on.click={files.download_unread(text)}>
        "Save the unreadable page to a file"
      </menus.MenuItem>
    }
    <menus.MenuItem on.click={files.start_over(Design())}>"Start a blank page"</menus.MenuItem>
    <menus.MenuItem on.click={files.start_over(sample.page())}>
      "Start from the sample"
    </menus.MenuItem>
    <menus.MenuItem on.click={workspace.show_overlay(:commands)}>
      "Commands and shortcuts"
    </menus.MenuItem>
  </menus.Menu>
}

view SaveStatus() {
  if project.is_unsaved {
    <span class="badge danger">"Not saved"</span>
    <span class="hint wide-only">
      "To keep your changes, save the design to a file from the ⋯ menu."
    </span>
  } else if project.is_unreadable {
    <span class="hint" role="alert">
      "Your saved page couldn't be read, so this isn't it. The ⋯ menu can save it to a file."
    </span>
  } else {
    <span class="hint wide-only">
      "Design wide, and adjust on the way down. Your work is saved in this browser."
    </span>
  }
}
