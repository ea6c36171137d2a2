// Estimates which settings leave a block's words too little room. It measures no real text.
import unicode
import ./blocks { Block }
import ./cascade { Cascade }
import ./design { Design }
import ./kinds
import ./settings { Setting }
import ./widths

// No setting's limit depends on one that comes later.
pub const judged: List<Setting> = [:gutter, :columns, :heading_size]

const small_phone = 320

// This is the `max-width` of `.inner` in exported.css.
const most_room = 1160

pub fn test_width(cascade: Cascade, at: Size) -> Size {
  require at < cascade.count()

  widths.nearest(cascade, at, small_phone)
}

fn longest_word(text: Str) -> Int {
  var longest = 0
  for word in unicode.split_where(text, c => c.is_space()) {
    // Counting letters is slow, and a word never has more of them than it has bytes.
    if word.size > longest { longest = max(longest, seen_size(word)) }
  }

  longest
}

fn seen_size(word: Str) -> Int {
  var count = 0
  for letter in unicode.graphemes(word) {
    if not unicode.trim_where(letter, unicode.is_default_ignorable).is_empty() { count += 1 }
  }

  count
}

fn letters(block: Block) -> Int {
  longest_word(block.content.heading).clamp(if block.kind == :banner { 10 } else { 14 }, 20)
}

// The most that a setting can be at a breakpoint, or none if it's never cramped there.
fn limit(cascade: Cascade, block: Block, setting: Setting, at: Size) -> Int? {
  require at < cascade.count()

  if cascade.value(block.slot(:visibility), at) == settings.hidden { return none }
  width = test_width(cascade, at)
  room = min(width - 2 * cascade.value(block.slot(:gutter), at), most_room)
  gap = cascade.value(block.slot(:gap), at)
  has_columns = kinds.has_setting(block.kind, :columns)
    and not (block.kind == :banner and cascade.value(block.slot(:picture), at) == settings.hidden)

  match setting {
    :gutter => width / 10 - 8
    :columns if has_columns => {
      least_column = 10 * cascade.value(block.slot(:text_size), at)
      max((room + gap) / (least_column + gap), 1)
    }
    :heading_size => {
      columns = if block.kind == :banner and has_columns {
        cascade.value(block.slot(:columns), at)
      } else {
        1
      }

      space = (room - gap * (columns - 1)).floor_div(columns)

      // A letter is taken to be six tenths as wide as its size.
      max((space * 10).floor_div(6 * letters(block)), 16)
    }
    else => none
  }
}

// A setting's limit if it's over that, and otherwise none.
pub fn exceeded_limit(cascade: Cascade, block: Block, setting: Setting, at: Size) -> Int? {
  require at < cascade.count()

  most = try limit(cascade, block, setting, at)
  if cascade.value(block.slot(setting), at) > most { most } else { none }
}

pub data Excess { setting: Setting, limit: Int }

// A block's cramped settings at one breakpoint, in the order that they're judged.
pub fn excesses(cascade: Cascade, block: Block, at: Size) -> List<Excess> {
  require at < cascade.count()

  var found = List<Excess>()
  for setting in judged {
    if exceeded_limit(cascade, block, setting, at) is some(most) {
      found.push(Excess { setting, limit: most })
    }
  }

  found
}

// The breakpoints where a block is cramped, from the widest.
pub fn breakpoints(cascade: Cascade, block: Block) -> List<Size> {
  var found = List<Size>()
  for at in 0..cascade.count() {
    if not excesses(cascade, block, at).is_empty() { found.push(at) }
  }

  found
}

// A block, by its position, and a breakpoint where it's cramped.
pub data Spot { position: Size, at: Size }

pub fn find(design: Design) -> List<Spot> {
  var found = List<Spot>()
  for position, block in design.blocks {
    for at in breakpoints(design.cascade, block) { found.push(Spot { position, at }) }
  }

  found
}
