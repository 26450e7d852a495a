// The routes that publish dictionaries and show them.
import json { Json }
import server/http { Request, Response, SignedIn }
import server/verbs { Verbs }
import ./access
import ./state { Asn, database, OperatorName, Publication }

pub fn add_routes(edit router: http.Router<Text>) {
  router.write("PUT /dictionaries/:asn", publish)
}

data Summary is Json { asn: Asn, operator: Text, version: Int, published_at: Moment }

fn summary(asn: Asn, publication: Publication) -> Summary {
  Publication { operator, version, published_at, .. } = publication
  Summary { asn, operator, version, published_at }
}

data Draft is Json { operator: OperatorName }

fn publish(caller: SignedIn<Text>, request: Request, asn: Asn, draft: Draft) -> Response {
  database.write(request, caller, (state, tx) => {
    access.permit_changing(state, tx, asn)
    version = (state.publications.get(asn)?.version else 0) + 1
    publication = Publication {
      owner: tx.user_id,
      operator: draft.operator,
      version,
      published_at: tx.now,
    }

    state.publications.put(asn, publication)
    http.json_of(if version == 1 { 201 } else { 200 }, summary(asn, publication))
  })
}
