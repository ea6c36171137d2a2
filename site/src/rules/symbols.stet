// The symbols that a feature can have. Each is one stroked path in a box of 24 by 24, so that the
// exported page can carry it.
pub table Symbol | label: Str | path: Literal {
  spark          | "Spark"    | "M12 3l2.2 6.8L21 12l-6.8 2.2L12 21l-2.2-6.8L3 12l6.8-2.2z"
  sun            | "Sun"      | "M3 18h18M7 18a5 5 0 0 1 10 0M12 6v3M4.5 10l2 2M19.5 10l-2 2"
  moon           | "Moon"     | "M20 14.5A8.5 8.5 0 1 1 9.5 4 7 7 0 0 0 20 14.5z"
  sound          | "Sound"    | "M4 10v4M8 7v10M12 4v16M16 8v8M20 11v2"
  bolt           | "Bolt"     | "M13 3L5 14h6l-1 7 9-11h-7z"
  shield         | "Shield"   | "M12 3l7 3v6c0 4-3 7.5-7 9-4-1.5-7-5-7-9V6zM9 12l2 2 4-4"
  heart          | "Heart"    | "M12 20l-7-7a4.6 4.6 0 0 1 7-6 4.6 4.6 0 0 1 7 6z"
  leaf           | "Leaf"     | "M6 18C3 9 10 4 20 4c0 10-5 17-14 14zM3 21L14 10"
  clock          | "Clock"    | "M3 12a9 9 0 1 0 18 0 9 9 0 1 0-18 0M12 7v5l3 2"
  chart          | "Chart"    | "M4 4v16h16M8 15l4-5 3 3 5-6"
}
