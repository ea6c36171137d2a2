// The kinds of block that can be added to the page.
import ../rules/kinds { Kind }
import ../state/arranging
import ../state/dropping

// A kind's thumbnail, as its solid shapes and its lines of text.
table sketch(kind: Kind) -> (Literal, Literal) {
  :navigation => ("M2 9h56v12H2z", "M7 15h8M33 15h3M41 15h3M49 15h4")
  :banner     => ("M34 4h22v22H34z", "M5 9h22M5 14h16M5 21h8")
  :features   => ("M5 6h8v8H5zM24 6h8v8h-8zM43 6h8v8h-8z", "M5 19h12M24 19h12M43 19h12M5 24h8M24 24h8M43 24h8")
  :quotes     => ("M4 4h23v17H13l-5 5v-5H4zM33 4h23v17H42l-5 5v-5h-4z", "M9 10h13M9 15h8M38 10h13M38 15h8")
  :numbers    => ("M2 4h56v22H2z", "M11 12l3-2v10M27 10h6v5h-6v5h6M43 10h6v10h-6M45 15h4")
  :pricing    => ("M4 5h14v20H4zM23 2h14v26H23zM42 5h14v20H42z", "M9 10h4M8 20h6M28 8h4M27 22h6M47 10h4M46 20h6")
  :invitation => ("M20 17h20v9H20z", "M14 6h32M20 11h20M26 21.5h8")
  :footer     => ("M2 14h56v13H2z", "M18 20.5h4M28 20.5h4M38 20.5h4")
}

pub view Library() {
  <div class="library" on.touchmove={if dropping.carried is not none { event.prevent_default() }}>
    for kind in Kind.all {
      <button
        class="plain kind"
        aria-label="Add {kind.label}"
        on.click={
          if event.click_count == 0 or not dropping.was_press_dragged { arranging.add(kind) }
        }
        on.pointerdown={dropping.begin(kind, event.handle)}
      >
        <Thumbnail kind={kind}/>
      </button>
    }
  </div>
  if dropping.carried is some(kind) {
    <div
      class="kind carried"
      popover="manual"
      open
      style.left="{dropping.pointer.x}px"
      style.top="{dropping.pointer.y}px"
    >
      <Thumbnail kind={kind}/>
    </div>
  }
}

view Thumbnail(kind: Kind) {
  <svg viewBox="0 0 60 30" aria-hidden="true">
    <path class="shapes" d={sketch(kind).0}/>
    <path class="lines" d={sketch(kind).1}/>
  </svg>
  {kind.label}
}
