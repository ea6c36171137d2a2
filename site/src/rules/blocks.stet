// A block's content is the same at every width. What can differ is kept in the cascade.
import ./kinds { Kind, Slot }
import ./settings { Setting }
import ./symbols { Symbol }

pub table Tone | label: Str {
  plain        | "Plain"
  tinted       | "Tinted"
  bold         | "Bold"
  night        | "Dark"
}

// A feature, a quotation, a number, a plan or a link. Each kind of block uses the parts it needs.
pub data Item { title: Text, text: Text = "", detail: Text = "", symbol: Symbol = :spark }

// The address is a data: URL, so the picture travels inside the design and the export.
pub data Picture { address: Text, description: Text = "" }

pub data Content {
  heading: Text = "",
  text: Text = "",
  button: Text = "",
  link: Text = "",
  tone: Tone = :plain,
  items: List<Item> = [],
  picture: Picture? = none,
}

pub data Block { key id: Int, kind: Kind, content: Content }

pub fn Block.slot(self, setting: Setting) -> Slot { Slot { block: @id, kind: @kind, setting } }

pub fn Block.slots(self) -> List<Slot> {
  claim every slot in result { slot.block == @id and slot.kind == @kind }
  claim every setting: Setting {
    result.has(@slot(setting)) == kinds.has_setting(@kind, setting)
  }

  @kind.settings().map(setting => @slot(setting))
}

// What links and style rules call this block in the exported page. It's an HtmlName so that a view
// can use it as a class.
pub fn Block.anchor(self) -> HtmlName {
  kind: Literal = @kind.name
  "{kind}-{@id}"
}
