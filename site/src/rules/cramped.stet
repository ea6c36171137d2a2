// Estimates which settings leave a block's words too little room. It measures no real text.
import unicode
import ./blocks { Block }
import ./cascade { Cascade, least_width, most_width }
import ./design { Design }
import ./kinds
import ./settings { Setting }
import ./visibility { is_shown }
import ./widths

// No setting's limit depends on one that comes later.
pub const judged: List<Setting> = [:gutter, :columns, :heading_size]

const small_phone = 320

// This is the `max-width` of `.inner` in exported.css.
const most_room = 1160

pub fn test_width(cascade: Cascade, at: Size) -> Size {
  require at < cascade.count()
  claim cascade.covers(at, result) and least_width <= result <= most_width
  claim result >= 320 or cascade.breakpoints[at].max_width == result
  claim every narrower in 320..result { not cascade.covers(at, narrower) }

  widths.nearest(cascade, at, small_phone)
}

fn longest_word(text: Str) -> Int {
  var longest = 0
  for word in unicode.split_where(text, c => c.is_space()) {
    // Counting letters is slow, and a word never has more of them than it has bytes.
    if word.size > longest { longest = max(longest, seen_size(word)) }
  }

  longest
}

fn seen_size(word: Str) -> Int {
  var count = 0
  for letter in unicode.graphemes(word) {
    if not unicode.trim_where(letter, unicode.is_default_ignorable).is_empty() { count += 1 }
  }

  count
}

fn letters(block: Block) -> Int {
  spec least = if block.kind == :banner { 10 } else { 14 }
  claim result == min(max(longest_word(block.content.heading), least), 20)

  longest_word(block.content.heading).clamp(if block.kind == :banner { 10 } else { 14 }, 20)
}

// Whether a setting would be cramped at this value. It says what has to fit in what, where `limit`
// solves for the largest value.
pub spec fn is_too_much(
  cascade: Cascade,
  block: Block,
  setting: Setting,
  at: Size,
  value: Int,
) -> Bool {
  width = test_width(cascade, at)
  room = min(1160, width - 2 * cascade.value(block.slot(:gutter), at))
  gap = cascade.value(block.slot(:gap), at)
  shows_picture = cascade.value(block.slot(:picture), at) == settings.shown
  is_split =
    block.kind == :banner and shows_picture and cascade.value(block.slot(:columns), at) == 2
  cascade.value(block.slot(:visibility), at) == settings.shown and match setting {
    :gutter => 10 * (value + 8) > width
    :columns => (block.kind is :features | :quotes | :numbers | :pricing
        or block.kind == :banner and shows_picture)
      and value > 1
      and value * 10 * cascade.value(block.slot(:text_size), at) + (value - 1) * gap > room
    :heading_size => value > 16
      and if letters(block) returns count {
        6 * count * value > 10 * if is_split { (room - gap) / 2 } else { room }
      }
    else => false
  }
}

pub spec fn is_cramped(cascade: Cascade, block: Block, setting: Setting, at: Size) -> Bool {
  is_too_much(cascade, block, setting, at, cascade.value(block.slot(setting), at))
}

pub spec fn is_limit(
  cascade: Cascade,
  block: Block,
  setting: Setting,
  at: Size,
  most: Int,
) -> Bool {
  not is_too_much(cascade, block, setting, at, most)
    and is_too_much(cascade, block, setting, at, most + 1)
}

// The most that a setting can be at a breakpoint, or none if it's never cramped there.
fn limit(cascade: Cascade, block: Block, setting: Setting, at: Size) -> Int? {
  require at < cascade.count()
  claim every value: Int {
    is_too_much(cascade, block, setting, at, value) == (result is some(most) and value > most)
  }

  if not is_shown(cascade, block, at) { return none }
  width = test_width(cascade, at)
  room = min(width - 2 * cascade.value(block.slot(:gutter), at), most_room)
  gap = cascade.value(block.slot(:gap), at)
  has_columns = kinds.has_setting(block.kind, :columns)
    and not (block.kind == :banner and cascade.value(block.slot(:picture), at) == settings.hidden)

  match setting {
    :gutter => width / 10 - 8
    :columns if has_columns => {
      least_column = 10 * cascade.value(block.slot(:text_size), at)
      max((room + gap) / (least_column + gap), 1)
    }
    :heading_size => {
      columns = if block.kind == :banner and has_columns {
        cascade.value(block.slot(:columns), at)
      } else {
        1
      }

      space = (room - gap * (columns - 1)).floor_div(columns)

      // A letter is taken to be six tenths as wide as its size.
      max((space * 10).floor_div(6 * letters(block)), 16)
    }
    else => none
  }
}

// When a setting is judged, counting from 1, or 0 if it never is.
pub spec fn turn(setting: Setting) -> Int {
  match setting {
    :gutter => 1
    :columns => 2
    :heading_size => 3
    else => 0
  }
}

// Changing a setting can't move its own limit, or that of one which is judged earlier.
pub proof fn limit_stays(
  before: Cascade,
  after: Cascade,
  block: Block,
  setting: Setting,
  at: Size,
) {
  require at < before.count() and after.keeps_breakpoints(before)
  require every other: Setting {
    turn(other) >= turn(setting)
      or after.value(block.slot(other), at) == before.value(block.slot(other), at)
  }

  claim every value: Int {
    is_too_much(after, block, setting, at, value) == is_too_much(before, block, setting, at, value)
  }
}

// A setting's limit if it's over that, and otherwise none.
pub fn exceeded_limit(cascade: Cascade, block: Block, setting: Setting, at: Size) -> Int? {
  require at < cascade.count()
  claim (result is not none) == is_cramped(cascade, block, setting, at)
  claim if result is some(most) { is_limit(cascade, block, setting, at, most) }

  // A limit that she's offered can always be entered.
  claim if result is some(most) { block.slot(setting).allows(most) }

  most = try limit(cascade, block, setting, at)
  if cascade.value(block.slot(setting), at) > most { most } else { none }
}

pub data Excess { setting: Setting, limit: Int }

// A block's cramped settings at one breakpoint, in the order that they're judged.
pub fn excesses(cascade: Cascade, block: Block, at: Size) -> List<Excess> {
  require at < cascade.count()
  claim result.map(it => it.setting)
    == [Setting.gutter, Setting.columns, Setting.heading_size].filter(
      it => is_cramped(cascade, block, it, at)
    )
  claim every excess in result { is_limit(cascade, block, excess.setting, at, excess.limit) }
  claim result.is_empty() == not is_block_cramped(cascade, block, at)

  var found = List<Excess>()
  for setting in judged {
    if exceeded_limit(cascade, block, setting, at) is some(most) {
      found.push(Excess { setting, limit: most })
    }
  }

  found
}

spec fn is_block_cramped(cascade: Cascade, block: Block, at: Size) -> Bool {
  any setting: Setting { is_cramped(cascade, block, setting, at) }
}

// The breakpoints where a block is cramped, from the widest.
pub fn breakpoints(cascade: Cascade, block: Block) -> List<Size> {
  claim every at: Size {
    result.has(at) == (at < cascade.count() and is_block_cramped(cascade, block, at))
  }

  claim every later in 0..result.size {
    every earlier in 0..later { result[earlier] < result[later] }
  }

  var found = List<Size>()
  for at in 0..cascade.count() {
    if not excesses(cascade, block, at).is_empty() { found.push(at) }
  }

  found
}

// A block, by its position, and a breakpoint where it's cramped.
pub data Spot { position: Size, at: Size }

spec fn Spot.is_before(self, other: Spot) -> Bool {
  @position < other.position or @position == other.position and @at < other.at
}

spec fn Spot.is_cramped_in(self, design: Design) -> Bool {
  @position < design.blocks.size
    and @at < design.cascade.count()
    and is_block_cramped(design.cascade, design.blocks[@position], @at)
}

pub fn find(design: Design) -> List<Spot> {
  // Everything that's cramped is listed, and nothing else.
  claim every spot: Spot { result.has(spot) == spot.is_cramped_in(design) }

  // They're in the page's order and then widest first, and none is listed twice.
  claim every later in 0..result.size {
    every earlier in 0..later { result[earlier].is_before(result[later]) }
  }

  var found = List<Spot>()
  for position, block in design.blocks {
    for at in breakpoints(design.cascade, block) { found.push(Spot { position, at }) }
  }

  found
}
