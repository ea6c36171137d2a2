// The words that a new block starts with. Together they sell an imaginary sunrise lamp.
import ./blocks { Content, Item }
import ./kinds { Kind }

pub table content_for(kind: Kind) -> Content {
  :navigation => navigation
  :banner     => banner
  :features   => features
  :quotes     => quotes
  :numbers    => numbers
  :pricing    => pricing
  :invitation => invitation
  :footer     => footer
}

const links: List<Item> = [
  Item { title: "Features", text: "#" },
  Item { title: "Reviews", text: "#" },
  Item { title: "Pricing", text: "#" },
]

const navigation = Content { heading: "Halo", button: "Order", link: "#", items: links }

const banner = Content {
  heading: "Wake up to your own sunrise",
  text: "Halo fills the room with slow, warm light, so you're awake before the alarm has anything to say.",
  button: "Try it for 60 nights",
  link: "#",
}

const features = Content {
  heading: "Made for both ends of the night",
  text: "One lamp, one dial, and no app to keep you up.",
  tone: :tinted,
  items: [
    Item {
      symbol: :sun,
      title: "A gentle dawn",
      text: "Thirty minutes from ember red to daylight, timed to your morning.",
    },
    Item {
      symbol: :moon,
      title: "An easy dusk",
      text: "Amber light for one last chapter, which fades as you drift off.",
    },
    Item {
      symbol: :sound,
      title: "Real birdsong",
      text: "Recorded at first light in twelve forests, and never looped.",
    },
  ],
}

const quotes = Content {
  heading: "From former snoozers",
  items: [
    Item {
      text: "I start work at five all winter. For the first time, it doesn't feel like the middle of the night.",
      title: "Ingrid Solheim",
      detail: "Baker, Tromsø",
    },
    Item {
      text: "My phone sleeps in the kitchen now, and we're both much happier for it.",
      title: "Daniel Okafor",
      detail: "Teacher, Leeds",
    },
  ],
}

const numbers = Content {
  tone: :night,
  items: [
    Item { title: "30 min", text: "from dark to day" },
    Item { title: "400 lux", text: "at your pillow" },
    Item { title: "12", text: "forests to wake in" },
    Item { title: "5 years", text: "of warranty" },
  ],
}

const pricing = Content {
  heading: "Choose your morning",
  text: "Delivery and returns are free.",
  button: "Order now",
  link: "https://example.com/order",
  tone: :tinted,
  items: [
    Item { title: "Halo Mini", detail: "$79", text: "Sunrise and sunset\nFits in a suitcase" },
    Item { title: "Halo", detail: "$139", text: "Lights the whole room\nAll twelve forests" },
    Item { title: "Halo Pair", detail: "$239", text: "One for each bedside\nSeparate alarms" },
  ],
}

const invitation = Content {
  heading: "Tomorrow could start better",
  text: "Sleep on it for 60 nights. If you don't love your mornings, send it back.",
  button: "Get your Halo",
  link: "https://example.com/order",
  tone: :bold,
}

const footer = Content {
  heading: "Halo",
  text: "Designed in the dark, for the light.",
  tone: :night,
  items: links,
}
