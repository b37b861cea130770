// Lemmas about counting a pool's tags.
part of expansion

spec fn releases_in(weeks: [Week]) -> [Frozen<Release>] {
  weeks.flat_map(week => week.tags.filter_map(tag => tag.release))
}

proof fn read_tags_are_counted(weeks: [Week]) {
  claim releases_in(weeks).size == weeks.sum(week => tags_read(week))

  if weeks.last() is some(last) {
    read_tags_are_counted(weeks[..weeks.size - 1])
    read_tags_of_week(last.tags)
  }
}

proof fn read_tags_of_week(tags: [linking.Tag]) {
  claim tags.filter_map(tag => tag.release).size == tags.count(tag => tag.release is not none)
}

spec fn is_group_in(group: Group, releases: [Frozen<Release>], year: Int) -> Bool {
  group.tags > 0
    and is_mean_factor(group.release_factor, group.codes, group.tags)
    and group.tags == releases.count(release => is_from(release.value, group.origin, year))
}

proof fn tags_are_counted_by_origin(weeks: [Week], origin: Origin, year: Int) {
  require every week in weeks { week.stratum.year == year }
  claim releases_in(weeks).count(release => is_from(release.value, origin, year))
    == weeks.sum(week => tags_from(week, origin))

  if weeks.last() is some(last) {
    tags_are_counted_by_origin(weeks[..weeks.size - 1], origin, year)
    count_read_tags(last.tags, release => is_from(release.value, origin, year))
  }
}

proof fn count_read_tags(tags: [linking.Tag], is_wanted: fn(Frozen<Release>) -> Bool) {
  claim tags.filter_map(tag => tag.release).count(is_wanted)
    == tags.count(tag => tag.release is some(release) and is_wanted(release))
}

proof fn pool_has_one_year(weeks: [Week], pool: Pool) {
  require pool.start < pool.end <= weeks.size, pooling.is_unbroken(weeks, pool)
  claim every at in pool.start..pool.end {
    weeks[at].stratum.year == weeks[pool.start].stratum.year
  }
}
