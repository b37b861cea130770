// Lemmas about counting a pool's tags.
part of expansion

spec fn releases_in(weeks: [Week]) -> [Frozen<Release>] {
  weeks.flat_map(week => week.tags.filter_map(tag => tag.release))
}

proof fn read_tags_are_counted(weeks: [Week]) {
  claim releases_in(weeks).size == weeks.sum(week => tags_read(week))

  if weeks.last() is some(last) {
    read_tags_are_counted(weeks[..weeks.size - 1])
    read_tags_of_week(last.tags)
  }
}

proof fn read_tags_of_week(tags: [linking.Tag]) {
  claim tags.filter_map(tag => tag.release).size == tags.count(tag => tag.release is not none)
}

spec fn is_group_in(group: Group, releases: [Frozen<Release>], year: Int) -> Bool {
  group.tags > 0
    and group.codes.all_distinct(code => code.release.tag_code)
    and group.codes.sum(code => code.tags) == group.tags
    and (every code in group.codes {
      is_code_in(code, releases) and is_from(code.release.value, group.origin, year)
    })
    and is_mean_factor(group.release_factor, group.codes, group.tags)
    and group.tags == releases.count(release => is_from(release.value, group.origin, year))
}

// Whether the group is made of just these tags.
spec fn is_group_of(group: Group, members: [Frozen<Release>]) -> Bool {
  members.size > 0
    and group.tags == members.size
    and are_codes_in(group.codes, members)
    and is_mean_factor(group.release_factor, group.codes, group.tags)
}

// With one group for each origin, each read tag is counted once.
proof fn groups_count_releases(
  groups: [Frozen<Group>],
  by_origin: Map<Origin, List<Frozen<Release>>>,
  releases: [Frozen<Release>],
  year: Year,
) {
  require every release in releases { by_origin.has(origin_of(release.value, year)) }
  require every origin, members in by_origin {
    identical(members, releases.filter(release => origin_of(release.value, year) == origin))
  }

  require groups.map(group => group.origin) == by_origin.keys()
  require every group in groups { is_group_of(group.value, by_origin[group.origin]) }
  claim groups.sum(group => group.tags) == releases.size
  claim every group in groups { is_group_in(group.value, releases, year) } by {
    // The code groups by `origin_of`, and the claims by `is_from`, which agree.
    filter_same(
      releases,
      release => origin_of(release.value, year) == group.origin,
      release => is_from(release.value, group.origin, year),
    )
    codes_count_in_pool(group.codes, by_origin[group.origin], releases, group.origin, year)
  }

  sum_by_groups(releases, release => origin_of(release.value, year), by_origin, _ => 1)
  prove groups.map(group => group.tags) == by_origin.entry_list().map(entry => entry.value.size)
}

// Groups that count the pool's read tags as one list also count them week by week.
proof fn groups_count_pool(groups: [Frozen<Group>], weeks: [Week], year: Int) {
  require every week in weeks { week.stratum.year == year }
  require groups.all_distinct(group => group.origin)
  require groups.sum(group => group.tags) == releases_in(weeks).size
  require every group in groups { is_group_in(group.value, releases_in(weeks), year) }
  require every release in releases_in(weeks) {
    groups.any(group => is_from(release.value, group.origin, year))
  }

  claim are_groups_of(groups, weeks)

  read_tags_are_counted(weeks)

  // Each group has the tags of its origin from every week.
  prove every group in groups {
    group.tags == weeks.sum(week => tags_from(week, group.origin))
  } by {
    tags_are_counted_by_origin(weeks, group.origin, year)
  }

  prove every group in groups { are_codes_of(group.value, weeks) } by {
    codes_are_counted(group.value, weeks, year)
  }

  prove every origin: Origin {
    groups.any(group => group.origin == origin) or weeks.sum(week => tags_from(week, origin)) == 0
  } by {
    tags_are_counted_by_origin(weeks, origin, year)
  }
}

proof fn tags_are_counted_by_origin(weeks: [Week], origin: Origin, year: Int) {
  require every week in weeks { week.stratum.year == year }
  claim releases_in(weeks).count(release => is_from(release.value, origin, year))
    == weeks.sum(week => tags_from(week, origin))

  if weeks.last() is some(last) {
    tags_are_counted_by_origin(weeks[..weeks.size - 1], origin, year)
    count_read_tags(last.tags, release => is_from(release.value, origin, year))
  }
}

proof fn count_read_tags(tags: [linking.Tag], is_wanted: fn(Frozen<Release>) -> Bool) {
  claim tags.filter_map(tag => tag.release).count(is_wanted)
    == tags.count(tag => tag.release is some(release) and is_wanted(release))
}

proof fn pool_has_one_year(weeks: [Week], pool: Pool, named: WeekRange?) {
  require pool.start < pool.end <= weeks.size, pooling.is_unbroken(weeks, pool, named)
  claim every at in pool.start..pool.end {
    weeks[at].stratum.year == weeks[pool.start].stratum.year
  }
}

// Whether releases with the same code are the same release.
spec fn are_one_per_code(releases: [Frozen<Release>]) -> Bool {
  every first in releases {
    every second in releases {
      if first.tag_code == second.tag_code { first == second }
    }
  }
}

spec fn is_code_in(code: CodeCount, releases: [Frozen<Release>]) -> Bool {
  code.tags > 0 and code.tags == releases.count(release => release == code.release)
}

spec fn are_codes_in(codes: [CodeCount], releases: [Frozen<Release>]) -> Bool {
  codes.all_distinct(code => code.release.tag_code)
    and codes.sum(code => code.tags) == releases.size
    and every code in codes { is_code_in(code, releases) }
}

proof fn releases_are_one_per_code(weeks: [Week]) {
  require linking.has_one_release_per_code(weeks)
  claim are_one_per_code(releases_in(weeks))
}

// All of a release's tags are in one group, so its count there is its count in the pool.
proof fn codes_count_in_pool(
  codes: [CodeCount],
  members: [Frozen<Release>],
  releases: [Frozen<Release>],
  origin: Origin,
  year: Int,
) {
  require members == releases.filter(release => is_from(release.value, origin, year))
  require every code in codes { is_code_in(code, members) }
  claim every code in codes {
    is_code_in(code, releases) and is_from(code.release.value, origin, year)
  }
}

proof fn codes_are_counted(group: Group, weeks: [Week], year: Int) {
  require every week in weeks { week.stratum.year == year }
  require is_group_in(group, releases_in(weeks), year)
  claim are_codes_of(group, weeks)

  prove every code in group.codes {
    code.tags == weeks.sum(week => week.tags.count(tag => tag.release == code.release))
  } by {
    tags_are_counted_by_release(weeks, code.release)
  }
}

proof fn tags_are_counted_by_release(weeks: [Week], wanted: Frozen<Release>) {
  claim releases_in(weeks).count(release => release == wanted)
    == weeks.sum(week => week.tags.count(tag => tag.release == wanted))

  if weeks.last() is some(last) {
    tags_are_counted_by_release(weeks[..weeks.size - 1], wanted)
    count_read_tags(last.tags, release => release == wanted)
  }
}
