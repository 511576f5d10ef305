// Cautious cutting figures for common metals, by their JIS names. They're places to start from.
import json { Json }
import ../rules/shaft { Figures }

pub table Metal | grade: Str | kind: Str {
  s45c          | "S45C"     | "carbon steel"
  ss400         | "SS400"    | "mild steel"
  sus304        | "SUS304"   | "stainless steel"
  fc250         | "FC250"    | "cast iron"
  c3604         | "C3604"    | "brass"
  a5052         | "A5052"    | "aluminum"
}

pub table Tool | label: Str {
  carbide      | "Carbide"
  high_speed   | "High-speed steel"
}

pub Metal is Json
pub Tool is Json

// The roughing and finishing speeds, in meters a minute.
table speeds(metal: Metal, tool: Tool) -> (Int, Int) {
  :s45c   | :carbide    => (100, 140)
  :s45c   | :high_speed => (22, 30)
  :ss400  | :carbide    => (120, 160)
  :ss400  | :high_speed => (28, 38)
  :sus304 | :carbide    => (70, 100)
  :sus304 | :high_speed => (14, 20)
  :fc250  | :carbide    => (70, 90)
  :fc250  | :high_speed => (18, 25)
  :c3604  | :carbide    => (180, 250)
  :c3604  | :high_speed => (60, 90)
  :a5052  | :carbide    => (250, 350)
  :a5052  | :high_speed => (80, 120)
}

// The cutting force in N/mm², and then the heaviest feed, the deepest cut and the finishing depth
// in microns.
table chip(metal: Metal) -> (Int, Int, Int, Int) {
  :s45c   => (2200, 350, 2500, 250)
  :ss400  => (1900, 350, 2500, 250)
  :sus304 => (2500, 300, 2000, 300)
  :fc250  => (1300, 400, 3000, 250)
  :c3604  => (750, 400, 3000, 200)
  :a5052  => (700, 400, 3000, 200)
}

pub fn figures(metal: Metal, tool: Tool) -> Figures {
  (rough_speed, finish_speed) = speeds(metal, tool)
  (force, heaviest_feed, deepest_cut, finish_depth) = chip(metal)
  Figures { rough_speed, finish_speed, force, heaviest_feed, deepest_cut, finish_depth }
}

// Older Japanese drawings mark a finish with triangles. Each stands for an Ra, here in nanometers.
pub table FinishMark | symbol: Str | label: Str | roughness: Int {
  rough              | "▽"         | "Rough"    | 25_000
  medium             | "▽▽"        | "Medium"   | 6300
  fine               | "▽▽▽"       | "Fine"     | 1600
}

test "carbide cuts faster than high-speed steel, and finishing is faster than roughing" (
  metal: Metal,
) {
  (carbide, steel) = (figures(metal, :carbide), figures(metal, :high_speed))
  expect carbide.finish_speed > carbide.rough_speed > steel.finish_speed > steel.rough_speed
}
