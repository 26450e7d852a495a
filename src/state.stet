// The stored data, and the rules that it follows. Rows are kept in memory, and each change is
// synced to a log on disk before its response is sent.
import server/saved_state { Tx }
import server/store
import ./dictionary { Dictionary }

// An AS number that a network can have. RFC 7607 and RFC 7300 reserve the three that are left out.
pub type Asn = Int where 1 <= it <= 0xffff_fffe and it != 0xffff

pub type OperatorName = Text where 1 <= it.char_count() <= 100

// The current version of an AS's dictionary. `owner` is a member's id, and isn't shown to anyone.
pub data Publication {
  owner: Text,
  operator: OperatorName,
  version: Int,
  published_at: Moment,
  dictionary: Frozen<Dictionary>,
}

// A lookup searches the dictionaries that name a value's first part exactly, and all of those that
// have a range or a wildcard there. No dictionary is in both of those indexes.
pub data PublicationIndexes {
  owner: store.Index<Text>,
  first_part: store.Index<Int>,
  has_first_range: store.Index<Asn>,
}

pub PublicationIndexes is store.Indexes<Asn, Publication> {
  fn add_keys(edit self, asn: Asn, publication: Publication) {
    @owner.add(publication.owner)
    spans = publication.dictionary.entries.map(entry => entry.pattern.first)
    if spans.any(span => span.low < span.high) {
      @has_first_range.add(asn)
    } else {
      for number in Set.of(spans.map(span => span.low)) { @first_part.add(number) }
    }
  }
}

pub type State {
  pub publications: store.Table<Asn, Publication, store.InMemory, PublicationIndexes> =
    store.Table(),
}

pub State is store.Tables

pub const database = saved_state.Database<State>.new()

const max_dictionaries = 20

// Deletes a removed member's rows. The library calls it as that member.
pub fn State.remove_member(edit self, edit tx: Tx, _member_id: Str) {
  State { publications: _ } = self  // A new table won't compile until it's listed here.
  for asn in @publications.all_with_key(it => it.owner, tx.user_id).keys() {
    @publications.remove(asn)
  }
}

pub State is saved_state.Stored {
  keeps_members = true

  // This runs after every change, whichever route made it. If a rule is broken, nothing is saved.
  fn rules(before: State, after: State, edit tx: Tx) {
    State { publications } = after  // A new table won't compile until it's listed here.

    only_owner = publications.all_old_rows(before.publications, row => row.owner == tx.user_id)
      and publications.all_new_values(before.publications, row => row.owner, id => id == tx.user_id)

    kept_only_owner = tx.keeps_rule("only its owner can change a dictionary", only_owner)
    proved require kept_only_owner

    // A request may break a quota, so it has a message, which is sent with a 409.
    tx.guard_rule(
      "a member has at most 20 dictionaries",
      publications.count_by(it => it.owner, tx.user_id) <= max_dictionaries,
      message: "You can publish at most 20 dictionaries.",
    )
  }
}
