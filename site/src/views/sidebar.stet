import ./library { Library }
import ./outline { Outline }
import ./page_style { PageStyle }

pub view Sidebar() {
  <aside class="sidebar" aria-label="Page">
    <section><h2 class="caption">"Drop in a block"</h2><Library/></section>
    <section><h2 class="caption">"On the page"</h2><Outline/></section>
    <section><h2 class="caption">"Page style"</h2><PageStyle/></section>
  </aside>
}
