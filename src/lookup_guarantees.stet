// What follows from the specification: the harms that a right answer never does.
part of lookup_spec

// Whatever others publish or list as their siblings, an operator's description of its own AS's
// value is the one that's shown, unless its number is private or another dictionary was asked for.
pub proof fn nobody_overrides_an_operator(
  state: State,
  scope: Scope,
  asn: Asn,
  community: Community,
  shown: Result,
) {
  require asn == community.first_part()
  require state.publications.row(asn) is some(row) and row.dictionary.describes(community)
  require match scope {
    :everyone => true
    :only(chosen) => chosen == asn
    :along(path) => path.hops.has(asn) or not as_path.is_private(asn)
  }

  require is_right(shown, state, scope, community)

  claim shown.published_by?.asn == asn
}

// Whatever is published or withdrawn, a value's result along a path stays the same, unless one of
// that dictionary's numbers, before or after, is a hop or is the value's own AS and public.
pub proof fn dictionaries_off_the_path_change_nothing(
  path: AsPath,
  community: Community,
  before: State,
  after: State,
  first: Result,
  second: Result,
) {
  require every asn: Asn {
    identical(before.publications.row(asn), after.publications.row(asn)) or every number: Int {
      if before.serves(asn, number) or after.serves(asn, number) {
        not path.hops.has(number)
          and (number != community.first_part() or as_path.is_private(number))
      }
    }
  }

  // `State.rules` lets nobody list a private number.
  require every asn: Asn {
    not (before.is_lister(asn, community.first_part())
      and as_path.is_private(community.first_part()))
  }

  require is_right(first, before, :along(path), community)
  require is_right(second, after, :along(path), community)

  claim if first.text == second.text { first == second }

  // The same dictionaries count in both states, at the same versions.
  prove every asn: Asn {
    identical(
      in_scope(before, :along(path), asn, community),
      in_scope(after, :along(path), asn, community),
    )
  }

  // They have the same places and standings, so the same entries win.
  prove every asn: Asn {
    place_along(before, path, asn) == place_along(after, path, asn)
  }

  prove every asn: Asn {
    before.serves(asn, community.first_part()) == after.serves(asn, community.first_part())
      or in_scope(before, :along(path), asn, community) is none
  }

  prove every entry: Entry {
    every by: Publisher {
      every without: Asn? {
        if wins(entry, by, before, :along(path), community, without) {
          wins(entry, by, after, :along(path), community, without)
        }
      }
    }
  }

  prove first.status == second.status
  prove first.entry == second.entry and first.published_by == second.published_by
  prove first.runner_up == second.runner_up
  prove every one: List<Asn> {
    every other: List<Asn> {
      if one.strictly_sorted((a, b) => a < b)
          and other.strictly_sorted((a, b) => a < b)
          and every asn: Asn { one.has(asn) == other.has(asn) } {
        identical(one, other)
      }
    }
  } by {
    same_members_sorted(one, other, (a, b) => a < b)
  }
}

// While a member holds a number's dictionary, whether a stranger lists that number changes nothing
// in any lookup's reply.
pub proof fn listing_a_held_number_changes_nothing(
  before: State,
  after: State,
  held: Asn,
  stranger: Asn,
  scope: Scope,
  community: Community,
  shown: Result,
  hops: List<Hop>?,
) {
  require after.publications.differs_only_at(before.publications, stranger)
  require before.publications.row(held) is some(mine)
    and before.publications.row(stranger) is some(theirs)
    and after.publications.row(stranger) is some(changed)
    and mine.owner != theirs.owner
    and identical(changed, Publication { ..theirs, siblings: changed.siblings })
    and every number: Int {
      number == held or changed.lists(number) == theirs.lists(number)
    }

  claim if is_right(shown, before, scope, community) { is_right(shown, after, scope, community) }
  claim if is_path_of(hops, before, scope) { is_path_of(hops, after, scope) }

  // Each dictionary serves the same numbers in both states.
  prove every asn: Asn {
    every number: Int { before.serves(asn, number) == after.serves(asn, number) }
  }

  prove every asn: Asn { place_of(before, scope, asn) == place_of(after, scope, asn) }
  prove every asn: Asn {
    counts(before, scope, asn, community) == counts(after, scope, asn, community)
  }

  prove every asn: Asn {
    is_candidate(before, scope, asn, community) == is_candidate(after, scope, asn, community)
  }
}
