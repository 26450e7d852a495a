// What a lookup replies with.
import json { Json }
import ./dictionary { Entry }
import ./state { Asn }

pub data Results is Json { results: List<Result>, path: List<Hop>? }

pub data Result {
  text: Text,
  status: Status,
  community: Text? = none,
  entry: Entry? = none,
  published_by: Publisher? = none,
  also_described_by: List<Asn>? = none,
  also_described_count: Int? = none,
  runner_up: RunnerUp? = none,
}

// A value is `unknown` if no dictionary describes it, and `unreadable` if it isn't a community.
pub type Status = known | unknown | unreadable

// What would have won without the winner's dictionary. Only a lookup with a path has one.
pub data RunnerUp { entry: Entry, published_by: Publisher }

pub data Publisher { asn: Asn, operator: Text, version: Int, hop: Size? }

// A network on the path. It has an `operator` and a `version` if it has a dictionary, or failing
// that if a dictionary lists it as a sibling. Then `sibling_of` is that dictionary's number.
pub data Hop { asn: Int, operator: Text? = none, version: Int? = none, sibling_of: Asn? = none }
