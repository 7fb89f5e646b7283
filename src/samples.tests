// A small world of 24 listeners, in which tests can try everyone.

import random
import ./conditions { Choice, Condition }
import ./draw
import ./order { Order }

pub const choices: List<Choice> = [
  Choice { name: "goal", options: ["sleep", "focus", "calm", "energy"] },
  Choice { name: "level", options: ["new", "expert"] },
  Choice { name: "time", options: ["morning", "noon", "evening"] },
]

pub fn listeners() -> List<List<Int>> { List.filled_by(24, n => [n / 6, n / 3 % 2, n % 3]) }

// Those who have a real option for each choice.
pub fn anyone() -> Condition {
  :all_of([:chose(0, [0, 1, 2, 3]), :chose(1, [0, 1]), :chose(2, [0, 1, 2])])
}

pub fn condition(edit rng: random.Rng, depth: Int) -> Condition {
  match if depth == 0 { 0 } else { rng.below(4) } {
    0 => {
      choice = rng.below(3)
      options = List.filled_by(1 + rng.below(2), _ => rng.below(choices[choice].options.size))
      :chose(choice, options)
    }
    1 => :opposite(condition(edit rng, depth - 1))
    2 => :all_of(List.filled_by(2 + rng.below(2), _ => condition(edit rng, depth - 1)))
    else => :any_of(List.filled_by(2 + rng.below(2), _ => condition(edit rng, depth - 1)))
  }
}

pub fn any_order(edit rng: random.Rng) -> Order {
  count = rng.below(4)
  Order.of(draw.some_of(edit rng, [0, 1, 2], count))
}
