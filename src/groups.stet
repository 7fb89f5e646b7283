// Listeners, sorted by a key into audiences that don't overlap and aren't empty.

import ./audiences { Audience, Diagram }

pub type Groups<T> = Map<List<T>, Audience>

pub spec fn are_known<T: Key + Copy>(diagram: Diagram, groups: Groups<T>) -> Bool {
  every _, group in groups { diagram.knows(group) }
}

pub spec fn is_in<T: Key + Copy>(
  diagram: Diagram,
  groups: Groups<T>,
  key: [T],
  listener: [Int],
) -> Bool {
  groups.get(key) is some(group) and diagram.includes(group, listener)
}

pub spec fn is_only_in<T: Key + Copy>(
  diagram: Diagram,
  groups: Groups<T>,
  key: [T],
  listener: [Int],
) -> Bool {
  is_in(diagram, groups, key, listener)
    and every other: List<T> { other == key or not is_in(diagram, groups, other, listener) }
}

pub spec fn is_in_none<T: Key + Copy>(
  diagram: Diagram,
  groups: Groups<T>,
  listener: [Int],
) -> Bool {
  every key: List<T> { not is_in(diagram, groups, key, listener) }
}

// Each group is a part of `whole`, and isn't empty.
pub spec fn are_parts_of<T: Key + Copy>(
  diagram: Diagram,
  groups: Groups<T>,
  whole: Audience,
) -> Bool {
  every _, group in groups { group is not :nobody and diagram.is_within(group, whole) }
}

// Puts the audience in the group for `key`.
pub fn add<T: Key + Copy>(
  edit diagram: Diagram,
  edit groups: Groups<T>,
  take key: List<T>,
  audience: Audience,
) {
  proved require are_known(diagram, groups), diagram.knows(audience)
  claim diagram.extends(old diagram) and are_known(diagram, groups)
  claim every listener: [Int] {
    every other: List<T> {
      is_in(diagram, groups, other, listener)
        == (is_in(old diagram, old groups, other, listener)
          or (other == old key and (old diagram).includes(audience, listener)))
    }
  }

  claim every whole: Audience {
    if (old diagram).knows(whole)
        and are_parts_of(old diagram, old groups, whole)
        and (old diagram).is_within(audience, whole) {
      are_parts_of(diagram, groups, whole)
    }
  }

  if audience is :nobody { return }
  prove diagram.includes(audience, diagram.member(audience))
  earlier = groups.get(key) else Audience.nobody
  groups.put(key, diagram.either(earlier, audience))
}

// Removes the audience from the groups, and returns its part of each.
pub fn take_out<K: Key + Copy>(
  edit diagram: Diagram,
  edit groups: Map<K, Audience>,
  audience: Audience,
) -> Map<K, Audience> {
  var taken = Map<K, Audience>()
  for key, edit group in groups {
    reached = diagram.both(group, audience)
    if reached is :nobody { continue }
    taken[key] = reached
    group = diagram.without(group, audience)
    if reached == audience { break }
  }

  for key, _ in taken {
    if groups[key] is :nobody { _ = groups.swap_remove(key) }
  }

  taken
}
