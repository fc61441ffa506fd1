// Why counting the people with each feature finds the same namesakes as comparing every pair.
part of names

spec fn count_with_feature(people: [Volunteer], feature: Feature) -> Int {
  people.count(person => has_feature(person, feature))
}

proof fn counts_show_namesakes(people: [Volunteer], id: Int) {
  require 0 <= id < people.size

  spec name = people[id].name
  spec look = Feature.look(look_key(short(name)))
  spec has_other_pattern = pattern_of(name) is some(own)
    and count_with_feature(people, :first_word(own.first_word))
      > count_with_feature(people, :pattern(own))
  claim has_namesake(people, id) == (count_with_feature(people, look) > 1 or has_other_pattern)

  // The person has their own look, so a count above one means that someone else has it too.
  someone_else_has(people, id, look)

  // Everyone who has their pattern has their first word, so the rest of those have another pattern.
  prove has_other_pattern == people.any(other => have_confusable_initials(name, other.name))
}

proof fn someone_else_has(people: [Volunteer], id: Int, feature: Feature) {
  require 0 <= id < people.size, has_feature(people[id], feature)
  claim (count_with_feature(people, feature) > 1)
    == any other in 0..people.size { other != id and has_feature(people[other], feature) }

  if id < people.size - 1 { someone_else_has(people[..people.size - 1], id, feature) }
}
