// The design that's being edited. Every change is saved at once, and can be undone.
import browser
import storage
import extra/undo { History }
import ../rules/design { Design }
import ../rules/sample

pub const most_undo_steps = 200

var history = History<Design>.new(max_steps: most_undo_steps)

// The slider or the field whose changes are being gathered into one step of the history.
var open_gesture: Text? = none

// The last text that was saved as a design but couldn't be read. Another version may open it.
pub var unread: Text? = none

// Undoing past another tab's change would erase that tab's work.
live saved = storage.slot("design", sample.page(), on.outside_change: forget_history())

pub live design = @saved.value
pub live cascade = @design.cascade
pub live can_undo = @history.can_undo()
pub live can_redo = @history.can_redo()
pub live is_unsaved = @saved.has_failed
pub live is_unreadable = @saved.is_unreadable

// Changes that name the same `gesture` are undone together, until `end_gesture` is called.
pub fn change<R, E>(make_change: fn(edit Design) -> R fails E, gesture: Text? = none) -> R fails E {
  var next = copy @design
  outcome = make_change(edit next)
  if next != @design {
    if gesture is none or gesture != @open_gesture { @history.record(@design) }
    @open_gesture = gesture
    save(next)
  }

  outcome
}

pub fn end_gesture() { @open_gesture = none }

pub fn step_back() {
  var earlier = copy @design
  if @history.undo(edit earlier) { save(earlier) }
  end_gesture()
}

pub fn step_forward() {
  var later = copy @design
  if @history.redo(edit later) { save(later) }
  end_gesture()
}

// After a failed save, a slot stops hearing other tabs. Its `set` would then erase their work,
// where its `change` goes on failing.
fn save(next: Design) { @saved.change(it => it = copy next) }

// This isn't `router.ask_before_leaving`. With the router in the page, the question that follows
// choosing a file is dismissed unanswered.
task ask_before_leaving {
  window.on_beforeunload(leaving => if @is_unsaved { leaving.prevent_default() })
}

// The slot moves such text to a second key when it saves over it.
task find_unread {
  restart on @is_unreadable

  @unread = Storage.get(:local, if @is_unreadable { "design" } else { "design.unread" })
}

// A tab that was asleep has missed what the others saved, and would save over it.
task catch_up {
  loop {
    await Window.wait_for(["focus", "pageshow", "pointerdown", "keydown"])
    @saved.read_again()
  }
}

fn forget_history() {
  @history.clear()
  end_gesture()
}
