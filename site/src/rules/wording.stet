// Which parts of its content each kind of block uses, and what the editor calls them.
import ./kinds { Kind }

pub table heading(kind: Kind) -> Str {
  :navigation or :footer => "Brand name"
  else                   => "Heading"
}

pub fn has_text(kind: Kind) -> Bool { kind != :navigation }

pub fn has_button(kind: Kind) -> Bool { kind is :navigation | :banner | :pricing | :invitation }

pub table ItemKind | noun: Str   | title: Str    | text: Str                 | detail: Str? {
  link             | "Link"      | "Label"       | "Leads to"                | none
  feature          | "Feature"   | "Title"       | "Description"             | none
  quotation        | "Quotation" | "Who said it" | "What they said"          | "Who they are"
  number           | "Number"    | "Figure"      | "Caption"                 | none
  plan             | "Plan"      | "Name"        | "Benefits, one to a line" | "Price"
}

pub table item_kind(kind: Kind) -> ItemKind? {
  :navigation or :footer => :link
  :features              => :feature
  :quotes                => :quotation
  :numbers               => :number
  :pricing               => :plan
  :banner or :invitation => none
}
