// Listeners, sorted by a key into audiences that don't overlap and aren't empty.

import ./audiences { Audience, Diagram }

pub type Groups<T> = Map<List<T>, Audience>

pub spec fn are_known<T: Key + Copy>(diagram: Diagram, groups: Groups<T>) -> Bool {
  every _, group in groups { diagram.knows(group) }
}

pub spec fn is_in<T: Key + Copy>(
  diagram: Diagram,
  groups: Groups<T>,
  key: [T],
  listener: [Int],
) -> Bool {
  groups.get(key) is some(group) and diagram.includes(group, listener)
}

pub spec fn is_only_in<T: Key + Copy>(
  diagram: Diagram,
  groups: Groups<T>,
  key: [T],
  listener: [Int],
) -> Bool {
  is_in(diagram, groups, key, listener)
    and every other: List<T> { other == key or not is_in(diagram, groups, other, listener) }
}

pub spec fn is_in_none<T: Key + Copy>(
  diagram: Diagram,
  groups: Groups<T>,
  listener: [Int],
) -> Bool {
  every key: List<T> { not is_in(diagram, groups, key, listener) }
}

// Puts the audience in the group for `key`.
pub fn add<T: Key + Copy>(
  edit diagram: Diagram,
  edit groups: Groups<T>,
  take key: List<T>,
  audience: Audience,
) {
  proved require are_known(diagram, groups), diagram.knows(audience)
  claim diagram.extends(old diagram) and are_known(diagram, groups)
  claim every listener: [Int] {
    every other: List<T> {
      is_in(diagram, groups, other, listener)
        == (is_in(old diagram, old groups, other, listener)
          or (other == old key and (old diagram).includes(audience, listener)))
    }
  }

  if audience is :nobody { return }
  earlier = groups.get(key) else Audience.nobody
  groups.put(key, diagram.either(earlier, audience))
}
