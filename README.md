# Community Meaning Lookup

Network operators attach BGP communities to routes, such as `64500:150`, to say where a route was
learned or how to treat it. Each operator chooses its own meanings. On this HTTP service an operator
publishes those meanings as a dictionary, and anyone can paste a route's communities from a router
and have each one explained.

## Publish a dictionary, and decode a route
The examples on this page run in order, in one shell, on a fresh server. First build the server and
start it, in a terminal of its own:

```sh
stet build && tmp/main
```

It listens on 127.0.0.1:8080, and keeps its data in the folder `data`. To change those, set `HOST`,
`PORT` and `DATA`. Now sign up, and keep the token that comes back:

```sh
TOKEN=$(curl -s 127.0.0.1:8080/join --json '{"name": "ann", "password": "a long password"}' |
  sed 's/.*"token":"\([^"]*\)".*/\1/')
```

Publish a dictionary for your AS number. Each entry gives a meaning to a pattern of values:

```sh
curl -X PUT 127.0.0.1:8080/dictionaries/64500 -H "Authorization: Bearer $TOKEN" --json '{
  "operator": "Example Net",
  "entries": [
    {"pattern": "64500:*", "meaning": "Internal use", "category": "informational"},
    {"pattern": "64500:100-199", "meaning": "Learned in Europe", "category": "origin"},
    {"pattern": "64500:1:*", "meaning": "Prepend once to this AS", "category": "action"}
  ]}'
```

Anyone can then decode a list as their router printed it, without signing in:

```sh
curl -G 127.0.0.1:8080/lookup \
  --data-urlencode 'communities=Community: 64500:150 (64500, 1, 7) 1:1 70000:1'
```
```json
{"results": [
  {"text": "64500:150", "status": "known", "community": "64500:150",
   "entry": {"pattern": "64500:100-199", "meaning": "Learned in Europe", "category": "origin"},
   "published_by": {"asn": 64500, "operator": "Example Net", "version": 1},
   "also_described_by": [], "also_described_count": 0},
  {"text": "(64500, 1, 7)", "status": "known", "community": "64500:1:7",
   "entry": {"pattern": "64500:1:*", "meaning": "Prepend once to this AS", "category": "action"},
   "published_by": {"asn": 64500, "operator": "Example Net", "version": 1},
   "also_described_by": [], "also_described_count": 0},
  {"text": "1:1", "status": "unknown", "community": "1:1"},
  {"text": "70000:1", "status": "unreadable"}]}
```

Each pasted value comes back in order, with its `text` and a `status`:
- It's `known` if a dictionary describes it. The result then has the `entry` and who it's
  `published_by`. `also_described_count` is how many other dictionaries describe it, and
  `also_described_by` has the lowest ten of their AS numbers, in rising order.
- It's `unknown` if no dictionary describes it.
- It's `unreadable` if it isn't a standard or a large community, as with `70000:1` or `RT:64500:1`.

## Which meaning wins
A pattern has two 16-bit parts or three 32-bit ones, and each is a number, a range or `*`. Within a
dictionary the most specific pattern wins, which is the one that covers the fewest values. That's why
`64500:150` got `64500:100-199` above, and not `64500:*`. Two patterns that overlap and cover equally
many values are a tie, and a dictionary that has one is refused.

Any dictionary may describe any value. If several do, the one for the AS that the value begins with
wins. Among the others, the most specific pattern wins, and then the lowest AS number.

## Decoding along an AS path
Many networks give their own meanings to the same private values, as these two do:

```sh
curl -X PUT 127.0.0.1:8080/dictionaries/3356 -H "Authorization: Bearer $TOKEN" --json '{
  "operator": "Near Net",
  "entries": [{"pattern": "65000:*", "meaning": "Do not announce", "category": "action"}]}'

curl -X PUT 127.0.0.1:8080/dictionaries/2914 -H "Authorization: Bearer $TOKEN" --json '{
  "operator": "Far Net",
  "entries": [{"pattern": "65000:0", "meaning": "Prepend to all", "category": "action"}]}'
```

Give a lookup the route's `path`, with the nearest network first, and it uses only the dictionaries
of those networks and of the AS that each value begins with. Each network on the path is a `hop`:

```sh
curl -G 127.0.0.1:8080/lookup --data-urlencode 'communities=65000:0' \
  --data-urlencode 'path=3356 3356 2914 396982 i'
```
```json
{"results": [{
   "text": "65000:0", "status": "known", "community": "65000:0",
   "entry": {"pattern": "65000:0", "meaning": "Prepend to all", "category": "action"},
   "published_by": {"asn": 2914, "operator": "Far Net", "version": 1, "hop": 2},
   "also_described_by": [3356], "also_described_count": 1,
   "runner_up": {
     "entry": {"pattern": "65000:*", "meaning": "Do not announce", "category": "action"},
     "published_by": {"asn": 3356, "operator": "Near Net", "version": 1, "hop": 1}}}],
 "path": [
   {"asn": 3356, "operator": "Near Net", "version": 1},
   {"asn": 2914, "operator": "Far Net", "version": 1},
   {"asn": 396982}]}
```

**A router leaves its own AS out of the paths that it prints, and a route server usually leaves
itself out too. Put those in,** or their dictionaries won't count as hops.

- The value's own AS wins, then the most specific pattern, and then the nearest hop. An AS that's
  off the path counts only for its own values, and has no `hop`. If its number is private (64512 to
  65534, or 4200000000 to 4294967294), it doesn't count at all.
- Two networks may both act on one value, so `runner_up` is what would have won without the winner's
  dictionary. The reply's `path` shows which hops have published nothing.
- A number may be written as `3356`, `AS3356` or `1.10`, and counts once, at its first place.
  Brackets only separate, and a last `i`, `e` or `?` is ignored. Any other word, more than 100 hops,
  or a path together with `dictionary` gets 400.
- So does an unknown name, such as `as_path`, which is given as the `field`. `GET /lookup` ignores
  names that begin with `_`, which pages add against caching.

## One dictionary for several AS numbers
A publish can list up to ten of the network's other AS numbers as `siblings`. This one replaces Near
Net's dictionary with a second version:

```sh
curl -X PUT 127.0.0.1:8080/dictionaries/3356 -H "Authorization: Bearer $TOKEN" --json '{
  "operator": "Near Net",
  "siblings": [3549, 209],
  "entries": [
    {"pattern": "3549:*", "meaning": "Internal use", "category": "informational"},
    {"pattern": "65000:*", "meaning": "No export to this AS", "category": "action"}
  ]}'
```

A path through 3549 now uses that dictionary:

```sh
curl '127.0.0.1:8080/lookup?communities=65000:1&path=3549+396982'
```
```json
{"results": [{
   "text": "65000:1", "status": "known", "community": "65000:1",
   "entry": {"pattern": "65000:*", "meaning": "No export to this AS", "category": "action"},
   "published_by": {"asn": 3356, "operator": "Near Net", "version": 2, "hop": 1},
   "also_described_by": [], "also_described_count": 0}],
 "path": [
   {"asn": 3549, "operator": "Near Net", "version": 2, "sibling_of": 3356},
   {"asn": 396982}]}
```

- A value that begins with a sibling is the dictionary's own, on the path or off it. Patterns are
  read as written, so `3356:2` doesn't describe `3549:2`.
- A hop that's a sibling brings the dictionary onto the path. It counts once, at its nearest number.
  In the reply's `path`, a hop that shows another number's dictionary has that number as `sibling_of`.
- **Keep an empty dictionary under each of your siblings,** which stops strangers publishing there.
  While another member holds a number's dictionary, listing that number counts for nothing, on its
  values or at its hop.
- If you hold both dictionaries, both count, and the sibling's own comes first: on the values of its
  AS that it describes, in a tie at its hop, and in the reply's `path`.
- `published_by`, `also_described_by`, `dictionary`, follows and `/dictionaries` go by the number
  that it's published under. `GET /dictionaries/3356` shows the siblings in rising order.
- Each publish replaces the list, and a withdrawal ends it. A list gets 400 if it's too long, or has
  a repeat, the dictionary's own number, a private number or a reserved one, and so does any sibling
  of a private number. It gets 409 if another dictionary lists one of its numbers, and the message
  names the lowest such number and the AS that lists it.

## What you can paste
Lists can be pasted in the notations of Cisco, Junos, BIRD, FRR, Huawei, Nokia and others. A value may
also be a well-known name such as `no-export`, or a bare number in Cisco's 32-bit form.

Where parentheses hold an unreadable word that has no colon, as in `(Do not blackhole)`, the well-known
names and bare numbers in them are unreadable too. In such square brackets, as in `[70000, 1]`, just
the bare numbers are.

Labels are left out of the results. These are recognized, in any case:
- `Community` or `Communities`, with or without a colon. `BGP` and one of `standard`, `large`, `ext` and
  `extended` may be joined to its front, as in `BGP.large_community` or `ExtCommunity`.
- GoBGP's `Extcomms`, with or without a colon.
- With a colon, any other word that ends in `community` or `communities` and has no digit, such as
  `route.ext_communities:` or `std_communities:`.
- `Standard:`, `Large:`, `Ext:`, `Ext.:` and `Extended:`.
- `Large`, `Ext`, `Ext.` or `Extended` as the first of two words, which may have `BGP` between them, as
  in `Extended BGP Communities:`.

A quote before the colon, as in JSON, changes nothing. A label is of extended communities if it has
`ext` or `extended` as a word, between spaces, dots, hyphens or underscores, or is like `ExtCommunity`
or `Extcomms`. Everything from there to the next label is unreadable.

## Routes
Send a session's token or a key as a bearer token. A session can use every route, and a `publish`
key can do whatever a `read` key can.

| Route | Needs | What it does |
|-|-|-|
| `GET /lookup?communities=` | | Decodes a list. Add `&path=3356+2914` to use the route's networks, or `&dictionary=64500` to use only that one |
| `POST /lookup` | `read` key | The same from a JSON body, with no rate limit |
| `GET /dictionaries?from=&limit=` | | Lists dictionaries. `from` is the last page's `next` |
| `GET /dictionaries/:asn` | | Shows the current version |
| `PUT /dictionaries/:asn` | `publish` key | Publishes a version. A tie gets 422, with both `patterns` |
| `DELETE /dictionaries/:asn` | `publish` key | Withdraws the dictionary |
| `PUT`, `DELETE /follows/:asn` | `publish` key | Follows a dictionary, or stops |
| `GET /follows` | `read` key | Lists what you follow |
| `GET /news?after=` | `read` key | Waits up to 25 s for new versions of what you follow. `after` is the last reply's `next` |
| `POST /keys` | session | Makes a key from a `label`, your `password` and a `scope` of `read` or `publish` |
| `GET /keys`, `DELETE /keys/:id` | session | Lists your keys, or revokes one |
| `POST /join`, `POST /login` | | Take a `name` and a `password`, and return a `token` |
| `POST /logout`, `DELETE /me` | session | Ends the session, or deletes the account |
| `GET /healthz` | | Says that the server is up |

## Limits to know of
- **Paste only a route's communities.** Its times, metrics and AS numbers can look like them:
  `10:15:32` is read as a large community, and `100000` as `1:34464`. A comment that's only a
  well-known name, such as `(Internet)`, is read as its community.
- **Some good values are unreadable.** In `64500:1 (RO) 64500:2`, the country makes `64500:2` look like
  an extended community. A bare number under 65536 isn't read, though Cisco prints `0:3356` as `3356`.
- **Not every label is recognized.** In `Transitive-Extended Community:` the first word is unreadable,
  and the label is a plain `Community:`. `ipv6_ext_communities:` isn't a label, since it has a digit.
  Values after either are decoded, though they're extended communities.
- **Nobody checks who publishes for an AS number.** The first account to publish for one holds it,
  whether or not it runs that network, and can give any operator's name. If you withdraw yours, a
  stranger can take the number, and its followers are then told of their versions.
- **Nor does anyone check siblings.** The first dictionary to list a number holds it as a sibling, and
  counts on every path through it, until another member publishes under that number. One account can
  hold 200 numbers in this way.
- **A listing that counts for nothing still takes the sibling.** If a stranger lists 3549 first, you
  get 409 for listing it, even while you hold 3549's dictionary. The message names their AS.
- **A stranger can give a meaning to a value that its own AS doesn't describe.** So look at who it's
  `published_by`, give a `path`, or ask for one `dictionary`.
- **A lookup with neither takes longer the more such dictionaries there are.** Beside 8,000 that
  each hold `*:*`, 20 values take under 0.1 s, and 2,000 take about 1.5 s. Nothing caps their
  number, so enough of them would make a long lookup run out of time. A few hundred large
  dictionaries with wildcards can make even a short lookup without a path take most of a second.
- **Nothing caps the total that's published,** so one stranger with a few accounts can fill the
  server's memory (`STET_MEMORY`), and no route can remove their data. Once it's three quarters full,
  publishes get 507, 503 or 500. Other requests that need much memory fail too, such as showing a large
  dictionary, and at times so does a sign-up, a withdrawal or `DELETE /me`. Small lookups go on working.
  Once `DELETE /me` gets 204, the account's keys have ended, and its dictionaries go within 30 seconds.
- **A private AS number has just one dictionary here.** If your path has that number, as a
  confederation's may, that dictionary counts, though it may be another network's.
- A publish can't have control characters other than tabs and line feeds, or a blank operator. But a
  dictionary that was saved before that rule is served as it was saved.
- **A page's `from` isn't an AS number.** It has to be the last page's `next`. One that you make up
  gives the first page, with no error.
- **An earlier release may refuse data that a later one has saved,** so keep a backup if you might go back.

Sizes and rates are limited too:
- A dictionary has at most 10,000 entries, in a body of 4 MiB. An operator's name has at most 100
  characters, a meaning 500 and a category 40.
- A lookup has at most 2,000 values, in a body of 128 KiB or a request of 32 KB. An address can make
  600 lookups a minute by `GET /lookup`.
- A member has at most 20 dictionaries, 1,000 follows and 100 keys of each scope, and can try 60
  publishes a minute. Their sessions and keys can have 100 requests waiting for news at once.

## What's proved, and what's tested
These are proved for every input, by `stet prove`. src/lookup_spec.stet defines a lookup's right answer.
- **Communities.** One such as `64500:100` or `64500:1:2` that's read and written again is the same
  text. Each part fits its width, and every community whose parts fit can be read. A number that's
  taken for Cisco's 32-bit form is split into the right two halves.
- **Patterns.** A text is read as a pattern if and only if each of its two or three parts is a
  number, `*` or a range that runs forward, within its width. The pattern matches just the values
  that those parts allow, its coverage is their count, and it reads back from the text that it's
  saved as.
- **Ties.** A draft whose patterns can all be read is refused as ambiguous if and only if two of
  them share a value and cover equally many. The refusal's `patterns` and `positions` are such a
  pair. Otherwise its entries are accepted as they were sent, and a publish saves what was accepted.
- **Saved dictionaries.** No route can save one that has a tie, or change another member's dictionary
  or follows. Each new version gets a higher serial number than any before it. No route can save a
  version whose operator is blank, or whose operator, meanings or categories fail the test for control
  characters.
- **Siblings.** A list of up to ten AS numbers passes its check if and only if it has no repeat, and
  none is private, the dictionary's own or given to a private number. No route can save any other
  list, one that's out of order, or a sibling that another dictionary lists.
- **A stranger's listing.** While a member holds a number's dictionary, whether another member lists
  that number changes no result of any lookup, nor the reply's `path`. Below, "a sibling" leaves out
  such a number.
- **Which dictionaries count.** With `dictionary`, just that one counts, and with neither that nor a
  `path`, all do. With a path, one counts if its number or a sibling is a hop, and its `hop` is the
  nearest of those. It also counts for a value that begins with one of those numbers, unless that's
  private. Along a path, publishing or withdrawing a dictionary changes a value's result only if it
  counts for that value, before or after.
- **Lookups.** Each value that's read from the list has one result, in order. A community is `unknown`
  only if no dictionary that counts describes it. Otherwise it gets the winning dictionary's most
  specific matching entry, with that dictionary's operator, version and hop. Of the dictionaries that
  count and describe it, the winner is:
  1. the one that's published under the value's first part, whoever published it
  2. or else the one that has that number as a sibling
  3. or else the one with the most specific pattern. A tie goes to the nearest hop, and at one hop to
     the dictionary that's published under that number. Without a path it goes to the lowest AS number.
- **The other dictionaries.** `also_described_count` is how many others count and describe the value,
  each counted once, and `also_described_by` is the lowest ten of them, in rising order. If there are
  any and there's a path, `runner_up` is what would win without the winner's dictionary. Otherwise
  there's no `runner_up`.
- **The reply's `path`** has each hop in order, with the dictionary that's published under it, or else
  the one that lists it, whose number is then its `sibling_of`. It shows the same versions as the
  results were decoded from.
- **News.** A reply lists a dictionary if and only if you follow it and its current version came
  after both your follow and your position. It gives that version, and its `next` is before any
  later publish. No route can move the start of a follow.

The proofs have these limits:
- They begin once a list has been read as values, and a path as hops. Which words are values, and
  which notation each is in, is only tested.
- They don't say that a dictionary comes from the network that it names. A stranger who lists a hop
  that has no dictionary counts on that path. One who publishes under your sibling takes it from you.
- The proof of a lookup supposes that the cache returns what searching the current version would.
- It also supposes that no saved dictionary has a tie, that no two list the same sibling, and that
  none lists a private number. That's proved of a new store and of every change, but ties aren't
  checked as the data is loaded.
- They end at a reply's fields, before the JSON, and say nothing of a request that fails or panics.
  They take the store, its indexes and the rest of Stet's libraries as given.

These are only tested, by `stet test --scripts`:
- An answer after a publish or a withdrawal is the same as decoding afresh, whatever paths were asked
  about before. Both lookup routes are compared with a separate model over random publishes, siblings,
  withdrawals, restarts and repeated lists, with a random `path`, a `dictionary` or neither. Three
  more tests have lookups race with publishes.
- Bad siblings get 400 and taken ones 409, even in a race, and a refusal changes nothing. A dictionary
  that was saved before siblings existed has none.
- A path's text is read as the right hops, and a bad path or an unknown name is refused.
- The right characters count as control characters, their refusal is a 400 that names the field, and
  older data that has them still opens.
- A pasted list is split at each kind of space and separator, and only its labels and punctuation are
  left out. Extended communities are told from standard ones. Tuples, bare numbers and well-known names
  are recognized, but not in comments. Random routes are printed in eight routers' formats, which were
  written by hand, and not captured from routers.
- The routes accept valid requests and pass them on to the proved code. Their replies have the right
  JSON, including a refusal's message, the pages of dictionaries and the order of news.
- A waiting follower is woken, and `after` becomes their position. News is compared with a model over
  random publishes, follows and restarts. Another test restores backups at random.
- A stranger's two largest dictionaries make the largest lookup less than 20 times slower.
- The largest lookup succeeds beside 8,000 dictionaries that each describe all of its values. With a
  path that they aren't on, it takes less than three times as long as beside 40.
- A deleted account's keys and dictionaries go, through crashes and races, and on real servers whose
  memory is full, with and without a restart. Whoever takes its name gets nothing of it.
- A key can do just what its scope allows, until it's revoked.
- A publish that was acknowledged survives a crash.

The quotas of dictionaries and follows are checked at run time, on every change. The limits on sizes
and rates are checked on each request. Each is tested at its edge, except the 32 KB of a request
and the 100 waiting for news, which are the library's defaults.
