part of tags

proof fn name_is_its_own(tag: Str, other: Str) {
  claim if stands_alone(other)
      and position_of(tag) is some(at)
      and position_of(other) is some(own) {
    known_tags[at].1 != known_tags[own].1 or tag == other
  }

  if stands_alone(other) and position_of(tag) is some(at) and position_of(other) is some(own) {
    prove known_tags[own].0 == other by { cases own }
    prove known_tags[at].1 != known_tags[own].1 or at == own by { cases at }
  }
}
