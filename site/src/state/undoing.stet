// Undo and redo while she's in a field. The browser's own replays an edit onto whatever a field
// holds by then, even from another field or a dialog. So it never runs, and these put back whole
// texts instead.
import browser
import extra/undo { History }
import widgets/shortcuts
import ./project

type Direction = back | forward

table direction_of(request: Str) -> Direction? {
  "mod+z" or "historyUndo"                  => :back
  "mod+shift+z" or "mod+y" or "historyRedo" => :forward
  else                                      => none
}

// What the focused field has held in this visit. All the typing up to an Enter is one step.
var texts = History<Text>.new()
var is_step_open = false

task replace_browsers_undo {
  document.on_keydown(
    key => if key.in_text_field
        and not key.is_composing
        and direction_of(keys_of(key)) is some(way) {
      key.prevent_default()
      step(way)
    },
    capture: true,
  )

  // The browser's menus ask for it this way, and so do keys that are pressed outside a field.
  document.on_beforeinput(
    request => if direction_of(request.input_type) is some(way) {
      request.prevent_default()
      step(way)
    } else {
      open_step()
    },
    capture: true,
  )

  document.on_change(_ => @is_step_open = false, capture: true)
  document.on_focusin(_ => forget_texts(), capture: true)
}

fn keys_of(press: KeyboardEvent) -> Text {
  shortcuts.keys_of(KeyEvent {
    key: press.key,
    code: press.code,
    ctrl: press.ctrl_key,
    meta: press.meta_key,
    shift: press.shift_key,
    alt: press.alt_key,
  }) else ""
}

fn open_step() {
  field = document.active_element?.as<HTMLInputElement>() else return
  if not @is_step_open { @texts.record(field.value) }
  @is_step_open = true
}

fn forget_texts() {
  @texts.clear()
  @is_step_open = false
}

// A field that has `data-words` saves as it's typed in, so its typing is in the design's history.
fn step(way: Direction) {
  focused = document.active_element else return
  if focused.matches("[data-words]") {
    step_design(way, focused)
  } else if focused.as<HTMLInputElement>() is some(field) {
    step_text(way, field)
  }
}

// New words send the caret to their end, so it's put back as far from there as it was.
action step_design(way: Direction, field: Element) {
  overlap if running

  (size, caret) = size_and_caret(field)
  if way == :back { project.step_back() } else { project.step_forward() }
  await next_draw()
  place = max(size_and_caret(field).0 - (size - caret), 0)
  if field.as<HTMLTextAreaElement>() is some(area) { area.set_selection_range(place, place) }
  if field.as<HTMLInputElement>() is some(line) { line.set_selection_range(place, place) }
}

fn size_and_caret(field: Element) -> (Int, Int) {
  if field.as<HTMLTextAreaElement>() is some(area) { return (area.text_length, area.selection_end) }
  line = field.as<HTMLInputElement>() else panic("only fields have data-words")
  (String.length(line.value), line.selection_end else panic("a field of words has a caret"))
}

// The text goes in as if it were typed, so the field sends it in the usual way.
fn step_text(way: Direction, field: HTMLInputElement) {
  var text = field.value
  has_stepped = if way == :back { @texts.undo(edit text) } else { @texts.redo(edit text) }
  @is_step_open = false
  if has_stepped {
    field.select()
    _ = document.exec_command(:insert_text, text)
  }
}
