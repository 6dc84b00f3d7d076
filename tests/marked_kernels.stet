// Writes any kernel again with sections that begin and end anywhere, and keeps the plain version of
// its outline: the names that were open as each instruction was added.
import random
import ./kernel_lines { builder_for, line_at }
import ../src/kernel { Kernel }

pub const names: List<Text> = ["a", "b", "c", "d"]

pub data Marked { kernel: Kernel, first_begun: List<Text>, open_at: List<List<Text>> }

pub fn marked(kernel: Kernel, edit rng: random.Rng) -> Marked {
  var k = builder_for(kernel)
  labels = List.filled_by(kernel.code.size + 1, _ => k.label())
  chance = [0.05, 0.2, 0.6][rng.below(3)]

  var open = List<Text>(), first_begun = List<Text>(), open_at = List<List<Text>>()
  for at, label in labels {
    while rng.chance(chance) {
      if rng.chance(0.5) and open.pop() is not none {
        k.end_section()
      } else {
        name = names[rng.below(names.size)]
        k.begin_section(name)
        open.push(name)
        first_begun.push_unique(name)
      }
    }

    k.place(label)
    if at == kernel.code.size { break }

    line_at(kernel, at).add(edit k, labels)
    open_at.push(open)
  }

  for _ in open { k.end_section() }
  Marked { kernel: k.finish() catch mistake { panic("{mistake}") }, first_begun, open_at }
}

// Returns those of the instructions' items whose open sections pass the test.
pub fn Marked.pick<T: Copy>(self, items: [T], passes: fn([Text]) -> Bool) -> List<T> {
  var picked = List<T>()
  for at, item in items {
    if passes(@open_at[at]) { picked.push(item) }
  }

  picked
}
