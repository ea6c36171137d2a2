// The files that go into and out of the editor.
import browser
import json
import widgets/dialog
import widgets/toasts
import ../export/standalone
import ../rules/design { Design }
import ./project

pub fn download_page() {
  Files.download(File([standalone.html(project.design)], "index.html"))
}

pub fn download_design() {
  Files.download(File([json.encode(project.design)], "design.json"))
}

pub fn download_unread(text: Str) { Files.download(File([text], "unreadable-design.json")) }

pub action open_design(file: File) {
  skip if running

  text = await Files.read_text(file)
  opened = json.try_decode<Design>(text else "") else return toasts.show(
    "{Files.name(file)} isn't a design that Downstream saved.",
    kind: :error,
  )

  await offer_to_replace(opened)
}

pub action start_over(fresh: Design) {
  skip if running

  await offer_to_replace(fresh)
}

fn offer_to_replace(replacement: Design) {
  detail = "Undo can bring it back, until you reload, close this tab, edit in another or make "
    + "{project.most_undo_steps} more changes. To keep it, save the design to a file first."
  if project.design == Design()
      or await dialog.confirm(
        "Replace your page?",
        detail: detail,
        accept: "Replace",
        is_destructive: true,
      ) {
    project.change(it => it = copy replacement)
  }
}
