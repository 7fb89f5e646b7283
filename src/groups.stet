// Listeners, sorted by a key into audiences that don't overlap and aren't empty.

import ./audiences { Audience, Diagram }

pub type Groups<T> = Map<List<T>, Audience>

pub spec fn are_known<T: Key + Copy>(diagram: Diagram, groups: Groups<T>) -> Bool {
  every _, group in groups { diagram.knows(group) }
}

pub spec fn is_in<T: Key + Copy>(
  diagram: Diagram,
  groups: Groups<T>,
  key: [T],
  listener: [Int],
) -> Bool {
  groups.get(key) is some(group) and diagram.includes(group, listener)
}

pub spec fn is_only_in<T: Key + Copy>(
  diagram: Diagram,
  groups: Groups<T>,
  key: [T],
  listener: [Int],
) -> Bool {
  is_in(diagram, groups, key, listener)
    and every other: List<T> { other == key or not is_in(diagram, groups, other, listener) }
}

pub spec fn is_in_none<T: Key + Copy>(
  diagram: Diagram,
  groups: Groups<T>,
  listener: [Int],
) -> Bool {
  every key: List<T> { not is_in(diagram, groups, key, listener) }
}

// Each group is a part of `whole`, and isn't empty.
pub spec fn are_parts_of<T: Key + Copy>(
  diagram: Diagram,
  groups: Groups<T>,
  whole: Audience,
) -> Bool {
  every _, group in groups { group is not :nobody and diagram.is_within(group, whole) }
}

// Puts the audience in the group for `key`.
pub fn add<T: Key + Copy>(
  edit diagram: Diagram,
  edit groups: Groups<T>,
  take key: List<T>,
  audience: Audience,
) {
  proved require are_known(diagram, groups), diagram.knows(audience)
  claim diagram.extends(old diagram) and are_known(diagram, groups)
  claim every listener: [Int] {
    every other: List<T> {
      is_in(diagram, groups, other, listener)
        == (is_in(old diagram, old groups, other, listener)
          or (other == old key and (old diagram).includes(audience, listener)))
    }
  }

  claim every whole: Audience {
    if (old diagram).knows(whole)
        and are_parts_of(old diagram, old groups, whole)
        and (old diagram).is_within(audience, whole) {
      are_parts_of(diagram, groups, whole)
    }
  }

  if audience is :nobody { return }
  prove diagram.includes(audience, diagram.member(audience))
  earlier = groups.get(key) else Audience.nobody
  groups.put(key, diagram.either(earlier, audience))
}

// Like `is_in`, for any type of key.
pub spec fn is_under<K: Key + Copy>(
  diagram: Diagram,
  groups: Map<K, Audience>,
  key: K,
  listener: [Int],
) -> Bool {
  groups.get(key) is some(group) and diagram.includes(group, listener)
}

// The listener is in the group for `own`, if there is one, and in no other.
pub spec fn is_just_in<K: Key + Copy>(
  diagram: Diagram,
  groups: Map<K, Audience>,
  own: K?,
  listener: [Int],
) -> Bool {
  every key: K { is_under(diagram, groups, key, listener) == (own == key) }
}

// Removes the audience from the groups, and returns its part of each.
pub fn take_out<K: Key + Copy>(
  edit diagram: Diagram,
  edit groups: Map<K, Audience>,
  audience: Audience,
) -> Map<K, Audience> {
  require diagram.knows(audience)
  spec are_all_known = every _, group in old groups { (old diagram).knows(group) }
  claim diagram.extends(old diagram)
  claim every _, group in result { diagram.knows(group) and diagram.is_within(group, audience) }
  claim if are_all_known {
    every _, group in groups { diagram.knows(group) }
  }

  claim every listener: [Int] {
    every own: K {
      if are_all_known and is_just_in(old diagram, old groups, own, listener) {
        if (old diagram).includes(audience, listener) {
          is_just_in(diagram, result, own, listener) and is_just_in(diagram, groups, none, listener)
        } else {
          is_just_in(diagram, result, none, listener) and is_just_in(diagram, groups, own, listener)
        }
      }
    }
  }

  taken = parts_of(edit diagram, groups, audience)
  spec start = diagram
  for key, _ in taken {
    invariant diagram.extends(start) and diagram.extends(old diagram)
    invariant if are_all_known {
      every _, group in groups { diagram.knows(group) }
    }

    invariant every listener: [Int] {
      every other: K {
        if are_all_known {
          is_under(diagram, groups, other, listener)
            == (is_under(old diagram, old groups, other, listener)
              and not ((old diagram).includes(audience, listener)
                and taken.has(other)
                and not _rest.has(other)))
        }
      }
    }

    left = diagram.without(groups[key], audience)
    if left is :nobody { _ = groups.swap_remove(key) } else { groups[key] = left }
  }

  taken
}

fn parts_of<K: Key + Copy>(
  edit diagram: Diagram,
  groups: Map<K, Audience>,
  audience: Audience,
) -> Map<K, Audience> {
  proved require diagram.knows(audience)
  spec are_all_known = every _, group in groups { (old diagram).knows(group) }
  claim diagram.extends(old diagram)
  claim every _, group in result { diagram.knows(group) and diagram.is_within(group, audience) }
  claim every listener: [Int] {
    every own: K {
      if are_all_known and is_just_in(old diagram, groups, own, listener) {
        if (old diagram).includes(audience, listener) {
          is_just_in(diagram, result, own, listener)
        } else {
          is_just_in(diagram, result, none, listener)
        }
      }
    }
  }

  var found = Map<K, Audience>()
  for key, group in groups {
    invariant diagram.extends(old diagram)
    invariant every _, each in found { diagram.knows(each) and diagram.is_within(each, audience) }
    invariant every listener: [Int] {
      every other: K {
        if are_all_known {
          is_under(diagram, found, other, listener)
            == (is_under(old diagram, groups, other, listener)
              and (old diagram).includes(audience, listener)
              and not _rest.has(other))
        }
      }
    }

    reached = diagram.both(group, audience)
    if reached is not :nobody { found[key] = reached }
    if reached == audience { break }  // Groups don't overlap, so the rest have none of it.
  }

  found
}
