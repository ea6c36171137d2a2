// The kinds of block that a page is made from, and the settings that each has.
import ./settings { Setting }

pub table Kind | label: Str {
  navigation   | "Navigation"
  banner       | "Banner"
  features     | "Feature row"
  quotes       | "Quotations"
  numbers      | "Numbers"
  pricing      | "Pricing"
  invitation   | "Call to action"
  footer       | "Footer"
}

pub table has_setting(kind: Kind, setting: Setting) -> Bool {
  :banner                               | :picture or :order           => true
  :navigation or :footer                | :links                       => true
  _                                     | :picture or :order or :links => false
  :navigation                           | :alignment                   => false
  :navigation or :footer or :invitation | :columns                     => false
  :invitation                           | :gap                         => false
  _                                     | _                            => true
}

pub fn Kind.settings(self) -> List<Setting> { Setting.all.filter(it => has_setting(self, it)) }

// What the widest breakpoint has until it's given a value of its own.
pub table default_value(kind: Kind, setting: Setting) -> Int {
  _                      | :visibility or :picture or :links  => settings.shown
  _                      | :order                             => settings.words_first
  :banner or :quotes     | :columns                           => 2
  :numbers               | :columns                           => 4
  _                      | :columns                           => 3
  :banner                | :gap                               => 64
  _                      | :gap                               => 28
  :navigation            | :padding                           => 20
  :footer or :numbers    | :padding                           => 56
  _                      | :padding                           => 88
  _                      | :gutter                            => 56
  :navigation or :footer | :heading_size                      => 26
  :banner                | :heading_size                      => 68
  _                      | :heading_size                      => 44
  :banner or :invitation | :text_size                         => 20
  _                      | :text_size                         => 17
  :numbers or :pricing or :invitation or :footer | :alignment => settings.center
  _                      | :alignment                         => settings.left
}

claim every kind: Kind {
  every setting: Setting { setting.allows(default_value(kind, setting)) }
}

// One setting of one block. The block's kind is here because it decides the default.
pub data Slot { block: Int, kind: Kind, setting: Setting }

pub fn Slot.default(self) -> Int { default_value(@kind, @setting) }

// A banner has only its words and its picture to arrange, so it has fewer columns than other
// blocks.
pub fn Slot.most(self) -> Int {
  if @kind == :banner and @setting == :columns { 2 } else { @setting.most }
}

pub fn Slot.allows(self, value: Int) -> Bool {
  claim if result { @setting.allows(value) }
  claim if @kind == :banner and @setting == :columns { result == (value is 1 | 2) }

  @setting.least <= value <= @most()
}
