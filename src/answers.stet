// Keeps each dictionary's decoded community lists, until it's published again.
import json { Json }
import server/cached
import server/http { Request }
import ./batch { Positions }
import ./community { Community }
import ./source { Search }
import ./state { Asn }

// A publish doesn't have to remove old answers, and so can't race with a lookup that's adding one.
// It changes the serial, after which nobody asks for them, and they make way for newer ones.
data Question is Json { asn: Asn, serial: Int, communities: List<Community> }

// Returns what `search.run()` does.
pub fn for_search(request: Request, search: Search) -> Positions {
  question = Question {
    asn: search.source.asn,
    serial: search.source.publication.serial,
    communities: search.communities,
  }

  cached.any_answer("decoded_lists", forever, question, () => request.compute(() => search.run()))
}
