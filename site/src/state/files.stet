// The files that go into and out of the editor.
import browser
import ../export/standalone
import ./project

pub fn download_page() { Files.download(File([standalone.html(project.design)], "index.html")) }
