import ../state/fitting
import ./library { Library }
import ./outline { Outline }
import ./page_style { PageStyle }

pub view Sidebar() {
  <aside class="sidebar" aria-label="Page">
    <section><h2 class="caption">"Drop in a block"</h2><Library/></section>
    <section>
      <header>
        <h2 class="caption">"On the page"</h2>
        <button class="small" on.click={fitting.fit_page()}>"Fit page"</button>
      </header>
      <Outline/>
    </section>
    <section><h2 class="caption">"Page style"</h2><PageStyle/></section>
  </aside>
}
