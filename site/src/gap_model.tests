// Compares the whole editor with a plain model of the banner's Gap, which is written from the brief
// and shares no code with the editor.
import random
import test_tabs { BrowserTab, css, open_tab }
import ./helpers/editor { enter, origin_of, stream_of }

with test_tabs

data Band { name: Text, edge: Int, gap: Int? = none }

const no_limit = 9999
const default_gap = 64

const sample_bands: List<Band> = [
  Band { name: "Desktop", edge: no_limit },
  Band { name: "Tablet", edge: 1023, gap: 32 },
  Band { name: "Phone", edge: 639 },
]

type Model { bands: List<Band> = sample_bands, earlier: List<List<Band>> = [], width: Int = 1280 }

fn Model.at(self) -> Int { @bands.count(band => @width <= band.edge) - 1 }

fn Model.gap(self, at: Int) -> Int {
  @bands[..at + 1].filter_map(band => band.gap).last() else default_gap
}

fn Model.origin(self) -> Text {
  at = @at()
  source = @bands[..at].last_where(band => band.gap is not none) else @bands[0]
  match @bands[at].gap {
    none if at == 0 => "Default"
    none => "From {source.name}"
    some(gap) if at > 0 and gap == @gap(at - 1) => "Repeats {source.name}"
    some(_) => "Set here"
  }
}

// There are few widths, gaps and names, so that steps often meet at an edge or repeat a value.
table Width  | pixels: Int {
  tiny       | 300
  phone      | 639
  over_phone | 640
  tablet     | 1023
  wide       | 1024
}

table Gap | pixels: Int {
  small   | 10
  tablets | 32
  usual   | 64
}

table Label | text: Str {
  phone     | "Phone"
  fold      | "Fold"
  watch     | "Watch"
  laptop    | "Laptop"
}

// Each is done to the breakpoint that's being previewed.
type Edit = set(Gap) | clear | add(Label) | rename(Label) | move_edge(Width) | remove
type Step = change(Width, Edit) | undo | reload

fn Model.change(edit self, wanted: Edit) {
  (at, before) = (@at(), copy @bands)
  match wanted {
    // A slider that's left where it was sends no event.
    :set(gap) => if gap.pixels != @gap(at) { @bands[at].gap = gap.pixels }
    :clear => @bands[at].gap = none
    :add(label) => if before.size < 6
        and before.all(it => it.name != label.text and it.edge != @width) {
      @bands.insert(at + 1, Band { name: label.text, edge: @width })
    }
    :rename(label) => if before.all(it => it.name != label.text) { @bands[at].name = label.text }
    :move_edge(to) => if at > 0 {
      @bands[at].edge =
        to.pixels.clamp((before.get(at + 1)?.edge else 0) + 1, before[at - 1].edge - 1)
      @width = min(@width, @bands[at].edge)
    }
    :remove => if at > 0 { _ = @bands.remove(at) }
  }

  if @bands != before { @earlier.push(before) }
}

fn change_in(tab: BrowserTab, band: Band, width: Int, wanted: Edit) {
  match wanted {
    :set(gap) => tab.type("Gap", "{gap.pixels}")
    :clear => if band.gap is not none { tab.click("Clear Gap") }
    :add(label) => {
      tab.type("New breakpoint goes up to", "{width}")
      enter(tab, "New breakpoint's name", label.text)
    }
    :rename(label) => enter(tab, "Name of {band.name}", label.text)
    :move_edge(to) => if band.edge != no_limit {
      enter(tab, "{band.name} goes up to", "{to.pixels}")
    }
    :remove => if band.edge != no_limit { tab.click("Remove {band.name}") }
  }
}

fn expect_to_agree(steps: [Step]) {
  tab = open_tab("/")
  tab.click("Change breakpoints")
  var model = Model {}
  for step in steps {
    match step {
      :change(width, wanted) => {
        enter(tab, "Preview width", "{width.pixels}")
        model.width = width.pixels
        change_in(tab, model.bands[model.at()], model.width, wanted)
        model.change(wanted)
      }
      :undo => if model.earlier.pop() is some(bands) {
        tab.click("Undo")
        model.bands = bands
      }
      :reload => {
        tab.reload()
        tab.click("Change breakpoints")
        model = Model { bands: model.bands }
      }
    }

    expect tab.texts(css(".breakpoint b")) == model.bands.map(it => it.name)
    expect tab.texts(css(".band.bounded")) == model.bands[1..].map(it => "{it.edge}")
    expect tab.texts(css(".scope b")) == ["Editing {model.bands[model.at()].name}"]
    expect stream_of(tab, "gap") == List.filled_by(model.bands.size, at => "{model.gap(at)}px")
    expect origin_of(tab, "gap") == model.origin()
    expect tab.is_disabled("Undo") == model.earlier.is_empty()
  }
}

fn random_step(edit rng: random.Rng) -> Step {
  width = Width.all[rng.below(Width.all.size)]
  label = Label.all[rng.below(Label.all.size)]
  match rng.below(16) {
    0..=4 => :change(width, :set(Gap.all[rng.below(Gap.all.size)]))
    5..=6 => :change(width, :clear)
    7..=9 => :change(width, :add(label))
    10 => :change(width, :rename(label))
    11 => :change(width, :move_edge(Width.all[rng.below(Width.all.size)]))
    12 => :change(width, :remove)
    13..=14 => :undo
    else => :reload
  }
}

// This needs Chromium, where the hundreds of runs of a generated test take over ten minutes.
test "the controls and the inspector agree with a plain model" {
  set_time_limit(2m)
  var rng = random.new(each(0..4)), steps = List<Step>()
  for _ in 0..30 { steps.push(random_step(edit rng)) }
  expect_to_agree(steps)
}

test "they agree about a repeat of a distant breakpoint's value, and on a page that has six" {
  expect_to_agree([
    :change(:over_phone, :add(:fold)),
    :change(:tiny, :add(:watch)),
    :change(:tiny, :set(:small)),
    :change(:tiny, :set(:tablets)),
    :change(:wide, :add(:laptop)),
    :change(:tablet, :remove),
    :change(:tiny, :set(:usual)),
    :undo,
    :undo,
    :reload,
  ])
}
