// Lemmas about counting a pool's tags.
part of expansion

spec fn releases_in(weeks: [Week]) -> [Frozen<Release>] {
  weeks.flat_map(week => week.tags.filter_map(tag => tag.release))
}

proof fn read_tags_are_counted(weeks: [Week]) {
  claim releases_in(weeks).size
    == weeks.sum(week => week.tags.count(tag => tag.release is not none))

  if weeks.last() is some(last) {
    read_tags_are_counted(weeks[..weeks.size - 1])
    read_tags_of_week(last.tags)
  }
}

proof fn read_tags_of_week(tags: [linking.Tag]) {
  claim tags.filter_map(tag => tag.release).size == tags.count(tag => tag.release is not none)
}
