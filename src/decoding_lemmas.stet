// The steps from the best of a lookup's sources to the answer that lookup_spec.stet asks for.
part of decoding

// The best of the sources is the best of the saved entries.
proof fn result_is_right(
  value: Value,
  decoded: Map<Community, Decoded>,
  sources: [Source],
  state: State,
  values: [Value],
  scope: Scope,
  community: Community,
) {
  require are_sources_for(sources, state, values, scope) and state.is_valid()
  require values.has(value) and value.community == community
  require match decoded.get(community) {
    none => not any source in sources { source.has_match(community) }
    some(found) => found.is_best_of(sources, community)
  }

  claim is_right(result_for(value, decoded), state, scope, community)

  prove every asn: Asn {
    is_candidate(state, scope, asn, community)
      == any source in sources { source.asn == asn and source.has_match(community) }
  }

  if decoded.get(community) is some(found) {
    pick_wins(found.best, sources, state, values, scope, community, without: none)
    if found.runner_up is some(next) {
      pick_wins(next, sources, state, values, scope, community, without: found.best.asn)
    }
  }
}

// A pick that no source is ahead of, but for that of `without`, wins among the saved entries.
proof fn pick_wins(
  pick: Pick,
  sources: [Source],
  state: State,
  values: [Value],
  scope: Scope,
  community: Community,
  without: Asn?,
) {
  require are_sources_for(sources, state, values, scope) and state.is_valid()
  require any value in values { value.community == community }
  require pick.is_from(sources, community) and without != pick.asn
  require every source in sources {
    if source.has_match(community) and without != source.asn { pick.is_ahead_of(source, community) }
  }

  claim wins(pick.entry, publisher(pick), state, scope, community, without)

  prove every source in sources {
    every rival in source.publication.dictionary.entries {
      if source.has_match(community)
          and without != source.asn
          and rival.pattern.matches(community) {
        beats(
          state,
          scope,
          community,
          (pick.asn, pick.publication, pick.entry),
          (source.asn, source.publication, rival),
        )
      }
    }
  } by {
    if source.asn != pick.asn {
      share_no_sibling(state, pick.asn, source.asn)
      if scope is :along(path) { share_no_place(state, path, pick.asn, source.asn) }
    } else {
      narrowest_is_alone(pick.publication.dictionary, community, pick.entry, rival)
    }
  }
}

proof fn narrowest_is_alone(
  found_in: Dictionary,
  community: Community,
  entry: Entry,
  rival: Entry,
) {
  require has_no_ties(found_in.entries) and found_in.gives(community, entry)
  require found_in.entries.has(rival) and rival.pattern.matches(community)

  claim rival == entry or entry.pattern.coverage() < rival.pattern.coverage()
}

proof fn share_no_sibling(state: State, one: Asn, other: Asn) {
  require state.is_valid() and one != other

  claim if state.publications.row(one) is some(row)
      and state.publications.row(other) is some(rival) {
    every sibling in row.siblings { not rival.lists(sibling) }
  }
}

proof fn share_no_place(state: State, path: AsPath, one: Asn, other: Asn) {
  require state.is_valid() and one != other

  spec place = place_along(state, path, one)
  claim place == :off_path or place != place_along(state, path, other)
}
