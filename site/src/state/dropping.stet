// Carrying a new block from the library to a place in a preview.
import browser
import extra/sortable/dragging
import ../rules/kinds { Kind }
import ./arranging
import ./typing

pub var carried: Kind? = none

// How many blocks would come before it. This is none unless the pointer is over a preview.
pub var position: Size? = none

// A drag that comes back to its button ends in a click, which mustn't add a block.
pub var was_press_dragged = false

live drag =
  dragging.drag<Kind>(on.lift: lift(value), on.follow: aim(), on.drop: drop(), on.cancel: let_go())

pub live pointer = @drag.pointer

pub fn begin(kind: Kind, press: EventHandle) {
  @was_press_dragged = false
  @drag.begin(kind, press)
}

fn lift(kind: Kind) {
  typing.send_without_waiting()
  @was_press_dragged = true
  @carried = kind
}

task cancel_on_escape {
  run while @carried is not none

  await Window.wait_for_key("Escape")
  @drag.stop()
  let_go()
}

task scroll_near_edges {
  run while @carried is not none

  var last_frame = await Window.next_frame()
  loop {
    now = await Window.next_frame()
    if preview_under_pointer() is some(preview) {
      @drag.scroll_near_edges(preview, now - last_frame)
    }

    last_frame = now
    aim()
  }
}

fn preview_under_pointer() -> HTMLElement? {
  document.element_from_point(@pointer.x, @pointer.y)?.closest(".scroller")?.as<HTMLElement>()
}

fn aim() {
  @position = preview_under_pointer().map(preview => blocks_above(preview, @pointer.y))
}

fn blocks_above(preview: HTMLElement, y: F64) -> Size {
  var count = 0
  for slot in preview.query_selector_all(".slot") {
    box = slot.get_bounding_client_rect()
    if box.y + box.height / 2.0 < y { count += 1 }
  }

  count
}

fn drop() {
  if @carried is some(kind) and @position is some(place) { arranging.insert(kind, place) }
  let_go()
}

fn let_go() {
  @carried = none
  @position = none
}
