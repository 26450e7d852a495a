// The stored data, and the rules that it follows. Rows are kept in memory, and each change is
// synced to a log on disk before its response is sent.
import server/saved_state { Tx }
import server/store
import ./as_path { is_private }
import ./dictionary { Accepted, Dictionary, has_no_controls, has_no_ties }

part siblings

// An AS number that a network can have. RFC 7607 and RFC 7300 reserve the three that are left out.
pub type Asn = Int where 1 <= it <= 0xffff_fffe and it != 0xffff

pub type OperatorName = Text where 1 <= it.char_count() <= 100

// The other AS numbers that a dictionary lists. siblings.stet says which of them count.
pub type Siblings = List<Asn> where it.size <= 10, "can have at most 10 numbers"

// The current version of an AS's dictionary. `owner` is a member's id, and isn't shown to anyone.
// `version` starts again if the dictionary is withdrawn, but `serial` rises with each publish of
// any dictionary, so it's never used twice.
pub data Publication {
  owner: Text,
  operator: OperatorName,
  version: Int,
  serial: Int,
  published_at: Moment,
  dictionary: Frozen<Dictionary>,
  siblings: Siblings = [],  // as listed, whether or not they count
}

// Rows that are older than this rule may break it, so it isn't a `where` on their types.
fn Publication.is_fit_to_show(self) -> Bool {
  not @operator.is_blank()
    and has_no_controls(@operator)
    and @dictionary.entries.all(entry => entry.is_fit_to_show())
}

// A lookup searches the dictionaries that name a value's first part exactly, and all of those that
// have a range or a wildcard there. No dictionary is in both of those indexes.
pub data PublicationIndexes {
  owner: store.Index<Text>,
  first_part: store.Index<Int>,
  has_first_range: store.Index<Bool>,  // Its only key is true.
  sibling: store.Index<Int>,
  has_siblings: store.Index<Bool>,  // Its only key is true.
}

pub PublicationIndexes is store.Indexes<Asn, Publication> {
  fn add_keys(edit self, _asn: Asn, publication: Publication) {
    spec entries = publication.dictionary.entries
    spec has_range = any entry in entries { entry.pattern.first.low < entry.pattern.first.high }
    claim every id: Text {
      @owner.has(id) == ((old @owner).has(id) or id == publication.owner)
    }

    claim @has_first_range.has(true) == ((old @has_first_range).has(true) or has_range)
    claim every number: Int {
      @first_part.has(number)
        == ((old @first_part).has(number)
          or (not has_range and any entry in entries { entry.pattern.first.low == number }))
    }

    claim every number: Int {
      @sibling.has(number) == ((old @sibling).has(number) or publication.lists(number))
    }

    claim @has_siblings.has(true)
      == ((old @has_siblings).has(true) or not publication.siblings.is_empty())

    @owner.add(publication.owner)
    if not publication.siblings.is_empty() { @has_siblings.add(true) }
    for sibling in publication.siblings { @sibling.add_unique(sibling) }

    spans = publication.dictionary.entries.map(entry => entry.pattern.first)
    if spans.any(span => span.low < span.high) {
      @has_first_range.add(true)
    } else {
      numbers = Set.of(spans.map(span => Int(span.low)))
      for number in numbers {
        invariant every key: Int {
          @first_part.has(key)
            == ((old @first_part).has(key) or (numbers.has(key) and not _rest.has(key)))
        }

        @first_part.add(number)
      }
    }
  }
}

// `since_serial` is the last serial when the member began to follow. Only later versions are news.
pub data Follow { since_serial: Int }

pub type State {
  pub publications: store.Table<Asn, Publication, store.InMemory, PublicationIndexes> =
    store.Table(),
  pub follows: store.Table<(Text, Asn), Follow> = store.Table(),  // by member and AS number
  // The last serial is a row and not a field, since changing a field wakes every long poll.
  pub counters: store.Table<Text, Int> = store.Table(),
  // The removed members who may still have rows here (see leaving.stet), and when each was noted.
  // No code reads that time. It stays because dropping it would change the layout of saved data.
  pub leavers: store.Table<Text, Moment> = store.Table(),
}

pub State is store.Tables

pub const database = saved_state.Database<State>.new()

const max_dictionaries = 20
const max_follows = 1_000

pub fn State.last_serial(self) -> Int { @counters.get("serial") else 0 }

// No saved dictionary has a tie, and no two list the same sibling. `rules` has every change prove
// that it keeps this true.
pub spec fn State.is_valid(self) -> Bool {
  @has_no_shared_siblings() and every asn: Asn {
    if @publications.row(asn) is some(row) { has_no_ties(row.dictionary.entries) }
  }
}

pub proof fn new_state_is_valid() { claim State {}.is_valid() }

// Saves the next version of an AS's dictionary, and returns it.
pub fn State.publish(
  edit self,
  tx: Tx,
  numbers: Numbers,
  operator: OperatorName,
  accepted: Accepted,
) -> Publication {
  claim identical(@publications.row(numbers.asn), some(result))
  claim @publications.differs_only_at(old @publications, numbers.asn)
  claim result.dictionary.entries == accepted.dictionary.entries and result.operator == operator
  claim result.siblings == numbers.siblings
  claim result.version == ((old @publications).row(numbers.asn)?.version else 0) + 1

  Numbers { asn, siblings } = numbers
  version = (@publications.get(asn)?.version else 0) + 1

  // A plain count would go back with a restore from a backup, behind its followers' positions.
  serial = max(@last_serial() + 1, tx.now.ms())
  publication = Publication {
    owner: tx.user_id,
    operator,
    version,
    serial,
    published_at: tx.now,
    dictionary: accepted.dictionary,
    siblings,
  }

  @counters.put("serial", serial)
  @publications.put(asn, publication)
  publication
}

pub State is saved_state.Stored {
  keeps_members = true

  // This runs after every change, whichever route made it. If a rule is broken, nothing is saved.
  fn rules(before: State, after: State, edit tx: Tx) {
    // A new table won't compile until it's listed here.
    State { publications, follows, counters: _, leavers } = after

    only_owner = publications.all_old_rows(before.publications, row => row.owner == tx.user_id)
      and publications.all_new_values(before.publications, row => row.owner, id => id == tx.user_id)

    kept_only_owner = tx.keeps_rule("only its owner can change a dictionary", only_owner)
    proved require kept_only_owner

    only_own_follows = follows.all_changes(before.follows, ((id, _), _, _) => id == tx.user_id)
    kept_only_own_follows =
      tx.keeps_rule("a member can change only their own follows", only_own_follows)
    proved require kept_only_own_follows

    // A leaver's dictionaries are deleted, so this is part of the first rule.
    only_own_leaving = leavers.all_changes(before.leavers, (id, _, _) => id == tx.user_id)
    kept_only_own_leaving = tx.keeps_rule("nobody can make another member leave", only_own_leaving)
    proved require kept_only_own_leaving

    // Decoded answers are kept under a dictionary's serial, so this is what ends them.
    serials_are_new = before.last_serial() <= after.last_serial()
      and publications.all_changes(before.publications, (_, _, saved) => {
        saved is not some(row) or before.last_serial() < row.serial <= after.last_serial()
      })

    kept_serials_are_new = tx.keeps_rule("a changed dictionary gets a new serial", serials_are_new)
    proved require kept_serials_are_new

    texts_are_fit = publications.all_changes(before.publications, (_, _, saved) => {
      saved is not some(row) or row.is_fit_to_show()
    })

    kept_texts_are_fit =
      tx.keeps_rule("a new version names its operator and has no control character", texts_are_fit)
    proved require kept_texts_are_fit

    siblings_are_fit = publications.all_changes(before.publications, (asn, _, saved) => {
      saved is not some(row) or are_fit_siblings(asn, row.siblings)
    })

    kept_siblings_are_fit =
      tx.keeps_rule("siblings are a public AS's other public numbers, in order", siblings_are_fit)
    proved require kept_siblings_are_fit

    // A later start would hide a version from its follower, and an earlier one would repeat one.
    follows_start_now = follows.all_changes(before.follows, (_, earlier, saved) => {
      saved is not some(row)
        or row.since_serial == (earlier?.since_serial else before.last_serial())
    })

    kept_follows_start_now =
      tx.keeps_rule("a follow starts at the last serial, and stays there", follows_start_now)
    proved require kept_follows_start_now

    // This is too slow to test as a row is saved, so it's only proved.
    if not tx.skips_proof {
      proved require if before.is_valid() { after.is_valid() }
    }

    // A request may break a quota, so it has a message, which is sent with a 409.
    tx.guard_rule(
      "a member has at most 20 dictionaries",
      publications.count_by(it => it.owner, tx.user_id) <= max_dictionaries,
      message: "You can publish at most 20 dictionaries.",
    )

    tx.guard_rule(
      "a member follows at most 1,000 dictionaries",
      follows.count_under(tx.user_id) <= max_follows,
      message: "You can follow at most 1,000 dictionaries.",
    )
  }
}
