# Community Meaning Lookup

An HTTP service where network operators publish what their BGP communities mean, and anyone decodes
a route's communities. The most specific pattern wins, and a dictionary with a tie is refused.

## Running it
`stet build` writes `tmp/main`, which listens on `HOST` and `PORT` (127.0.0.1:8080) and keeps its
data in the folder `DATA` (data). Sign up, publish with the token that comes back, and decode:

    curl 127.0.0.1:8080/join --json '{"name": "ann", "password": "a long password"}'

    curl -X PUT 127.0.0.1:8080/dictionaries/64500 -H "Authorization: Bearer $TOKEN" --json '{
      "operator": "Example Net",
      "entries": [
        {"pattern": "64500:*", "meaning": "Internal use", "category": "informational"},
        {"pattern": "64500:100-199", "meaning": "Learned in Europe", "category": "origin"},
        {"pattern": "64500:1:*", "meaning": "Prepend once to this AS", "category": "action"}
      ]}'

    curl -G 127.0.0.1:8080/lookup --data-urlencode 'communities=Community: 64500:150 (64500, 1, 7) 1:1'

Each pasted value comes back in order, with its `text` and a `status`:
- `known`, with the `community`, its `entry`, who it's `published_by`, and the AS numbers of any
  other dictionaries that it's `also_described_by`.
- `unknown`, if no dictionary describes it.
- `unreadable`, if it isn't a standard or a large community, as with `70000:1` or `RT:64500:1`.

A pattern has two 16-bit parts or three 32-bit ones, and each is a number, a range or `*`. Lists can
be pasted in the notations of Cisco, Junos, BIRD, FRR, Huawei, Nokia and others.

## Routes
Send a session's token or a key as a bearer token. A session can use every route, and a `publish`
key can do whatever a `read` key can.

| Route | Needs | What it does |
|-|-|-|
| `GET /lookup?communities=` | | Decodes a list. Add `&dictionary=64500` to use only that one |
| `POST /lookup` | `read` key | The same from a JSON body, with no rate limit |
| `GET /dictionaries?from=&limit=` | | Lists dictionaries. `from` is the last page's `next` |
| `GET /dictionaries/:asn` | | Shows the current version |
| `PUT /dictionaries/:asn` | `publish` key | Publishes a version. A tie gets 422, with both `patterns` |
| `DELETE /dictionaries/:asn` | `publish` key | Withdraws the dictionary |
| `PUT`, `DELETE /follows/:asn` | `publish` key | Follows a dictionary, or stops |
| `GET /follows` | `read` key | Lists what you follow |
| `GET /news?after=` | `read` key | Waits up to 25 s for new versions of what you follow. `after` is the last reply's `next` |
| `POST /keys` | session | Makes a key from a `label`, your `password` and a `scope` of `read` or `publish` |
| `GET /keys`, `DELETE /keys/:id` | session | Lists your keys, or revokes one |
| `POST /join`, `POST /login` | | Take a `name` and a `password`, and return a `token` |
| `POST /logout`, `DELETE /me` | session | Ends the session, or deletes the account |
| `GET /healthz` | | Says that the server is up |

## What's proved, and what's tested
Proved:
- A community such as `64500:100` or `64500:1:2` that's read and written again is the same text.
  Each part fits its width, and every community whose parts fit can be read.
- Building a dictionary fails if and only if two of its patterns share a value and cover equally
  many, and the failure points to such a pair.
- In a dictionary with no such pair, a value gets the matching entry that covers fewer values than
  any other, and gets none only if nothing matches.
- Of the dictionaries found to describe a value, its own AS's is chosen. Otherwise the most specific
  is, and then the one with the lowest AS number. Finding them is only tested.
- Each value that's read from a pasted list has one result, in order. Splitting the list into values
  is only tested.
- No route can change another member's dictionary or follows, or change a dictionary without giving
  it a new serial number, which is what decoded answers are kept under.

Only tested:
- That an answer after a publish is the same as decoding afresh, even if they race.
- Reading patterns, and which values a pattern matches. The proofs take those as given.
- The replies, including the text of a refusal, and keys, followers' news and recovery from a crash.
- The routers' notations, against examples that were written by hand and not captured from routers.

The quotas are checked at run time, on every change.
