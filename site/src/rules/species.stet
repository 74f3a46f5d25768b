// The kinds of plant that can be sown. They keep the same rules, but search in different ways.

// A seed sends out `main_roots` roots, in a fan that's `fan` radians wide. The greater its
// `plunge`, the more its roots turn downward, and they wiggle by `wander`.
pub table Species | title: Str   | main_roots: Int | fan: F32 | plunge: F32 | wander: F32 {
  poppy           | "Poppy"      | 1               | 0.0      | 1.0         | 1.0
  barley          | "Barley"     | 6               | 2.2      | 0.55        | 0.75
  cornflower      | "Cornflower" | 3               | 2.7      | 0.22        | 1.2
}
