# Reviews

## 2027-01-07, at 18fa463

### Bug
**Under some labels of extended communities, a value is decoded as a standard one.** Publish
`64500:*` for AS64500, and look up any of these:

    route.ext_communities: 64500:1
    attrs.extended_communities: 64500:1
    Transitive-Extended-Community: 64500:1
    Extended BGP Communities: 64500:1

- **Right answer:** `64500:1` is `unreadable`, as it is after `BGP.ext_community:`. Rule 9 in NOTES.md
  says that a value under a label of extended communities is never decoded as a standard one.
- **What it did:** `64500:1` is `known`, with the standard community's meaning. In the first three the
  label is left out as a label, so nothing in the reply shows that the value was an extended one.
- The same happens to `Carried extended communities: (1 community) Route Target: 64500:1`, though
  without `(1 community)` that value is `unreadable`.

It's a small bug: these labels were written by hand, and the routers' usual ones were all read rightly.

### For the owner to decide
Each of these follows README.md or NOTES.md, but could hurt a user. The worst is first.

1. **Following README.md's advice lets a stranger take over my sibling.** I publish AS3356 with
   `3549:7` and the sibling 3549, and withdraw my old copy under 3549, as it advises. A stranger, who
   got 403 until then, publishes `*:*` under 3549 with my operator's name. Now `3549:7` has the
   stranger's meaning, under my name and AS3549, and 3549's followers are told of that version. The
   ticket says that my dictionary wins on that value. Should that publish get 409? This and the next
   are NOTES.md's open question.
2. **A stranger can get onto any path by listing its hops.** AS3356 publishes `65000:*`, and a
   stranger's AS666 publishes `65000:1` with the siblings `[3356, 2914]`. With the path `3356`,
   `65000:1` is AS666's, at hop 1. With the path `2914`, which has published nothing, the reply's `path`
   shows the stranger's `operator`, with no sign that it's only a sibling. So giving a `path`, which
   README.md offers against strangers, no longer keeps them out. Anyone else who then lists 2914 gets a
   409 that names neither the number nor who holds it. One account can hold 200 numbers in this way.
3. **One part of a value can be decoded as another community.** `[[64500, 1], [70000, 1]]` gives
   `70000` as `1:4464`, though `(70000, 1)` and `70000:1` are unreadable.
   `Large Community: [396982, 1, 2]` gives `396982` as `6:3766`. Both are `known` if a dictionary
   describes them, though the route has neither. Should a bare number be read in those places?
4. **A few accounts can slow every lookup that has no `path` or `dictionary`.** In about a minute, 20
   accounts published 400 dictionaries of 10,000 entries like `*:0-500`. A new list of 16 values then
   took 0.9 s, one of 20 took 0.4 s, and one of 2,000 took 1.8 s. README.md's 0.1 s for 20 values is
   beside dictionaries of one entry.
5. **Some good values come back as unreadable.** In `64500:1 (RO) 64500:2 (DE)`, where `RO` is a
   country, `64500:2` is taken for an extended community. In Cisco's 32-bit form, `0:3356` is `3356`,
   which isn't read.

### What was tried, and was right
All of it was against the built server.
- About 6,200 lookups agreed with a separate model, field for field. They were mixed with 1,500 drawn
  publishes, and with siblings, paths, withdrawals, repeated lists and 23 stops or kills.
- About 70 pasted lists in routers' and JSON formats, odd paths and queries, and bad lists of siblings.
- A stranger's writes, each kind of key on routes that it shouldn't reach, and a repeated publish.
- Races for one AS number, one sibling and the quota of 20. Deleting an account during its publish,
  with and without a kill just after. Hanging up during a lookup that others were also making.
- Ten followers' requests waiting at once, and a follower's `after` across a restore from a backup.
- A second server on the same data, and a journal cut short. It refuses to start in both cases.
- Dictionaries of 10,000 entries in nearly 4 MiB, 2,000 values with the longest meanings, 64 callers at
  once, and 120 KB of repeated labels or brackets. Nothing panicked.

## 2027-01-07, at 4e9d15c

This review looked where the one above didn't. The code is the same, so its findings still stand.

### Bug
**When the server's memory is full, a deleted account's dictionaries and `read` key stay in use.**
1. Start the server with `STET_MEMORY=512M`. Sign up, and make a `read` key.
2. Publish for AS100 and each number after it, 20 to an account, until a publish is refused. That
   took 67 dictionaries and 17 s. Each has 10,000 entries with meanings of 340 characters, and
   every pattern has a first part of its own: `1000000:1:1`, `1000001:1:1` and so on.
3. Send `DELETE /me` as the first account. It gets 204.

- **Right answer:** its 20 dictionaries and its key go. NOTES.md says that they do, just after the
  reply and usually within a second. If they can't, the member shouldn't be told that it's done.
- **What it did:** 90 s later all 20 were still listed, `1000001:1:1` was still `known`, and the key
  still got 200 from `POST /lookup`. Another member got 403 for AS100. The owner can't log in any
  more, so can't withdraw them or revoke the key. The log keeps saying that
  `members.clean_up_removed is stuck`, and that it ran out of memory.
- It's the same with `1G` and 144 dictionaries. With smaller publishes added after step 2, it was
  watched for five minutes and across a restart, and nothing had gone.
- They did go once another account was deleted, or the server was given more memory. They went within
  seconds when there were only 60 dictionaries, and within 20 s on a full server whose patterns all
  began with their own dictionary's AS.

It takes a full server and odd dictionaries, but anyone who can sign up can bring both about.

### For the owner to decide
The worst is first.

1. **One stranger can fill the server's memory.** Nothing caps the total that's published, and the
   steps above took four accounts at 512 MB, and sixteen accounts and 75 s at 2 GB. Large publishes
   then get 507, 503 or 500. With smaller ones added, `GET /dictionaries/:asn` of a large dictionary
   got 503, and at times a sign-up, a withdrawal or a publish of one entry got 500. Small lookups went
   on working. No route lets the owner remove a stranger's dictionaries, and README.md's limits don't
   mention memory. Should there be a cap, or a way to remove an account?
2. **A looking glass's comments are decoded as communities.**
   `64500:1 (Internet Exchange) 64500:2 (Do not blackhole)` also gives `0:0` and `65535:666`, so a route
   seems to be blackholed when it isn't. From the rest of a route's output, `Age: 2d 10:15:32` gives a
   large community, and `Metric: 100000` gives `1:34464`. Each is `known` if a dictionary describes it.
3. **A misspelled `path` is ignored by `GET /lookup`.** AS3356 publishes `65000:*`, and a stranger
   `65000:1`. With `path=3356` the value is AS3356's. With `as_path=3356`, `Path=3356` or an empty
   `dictionary=`, it's the stranger's, with a 200. `POST /lookup` gives 400 for `as_path`.
4. **Some labels don't end the extended communities.** `64500:1` is unreadable in
   `Extended: RT:1:1 Standard: 64500:1` and in `{"ext_communities": [], "std_communities": ["64500:1"]}`.
   The other way round, `{"extended": ["64500:9"]}` is decoded as a standard community, much as in the
   first review's bug. These too were written by hand.
5. **`GET /dictionaries?from=100050` gives the first page,** with no error, as does any other `from`
   that I made up. It has to be a page's `next`, as README.md says, but it looks like an AS number's place.

### What was tried, and was right
All of it was against the built server.
- 1,500 drawn dictionaries, with ranges at both ends of each width. The 205 refusals named a real tie
  with the right count, and about 104,000 values got the entry that a separate model gave.
- 30,000 drawn lists of brackets, labels and odd characters, a quarter with a drawn path. Nothing
  panicked, and none swallowed the value after it. Also about 70 lists by hand, and bad UTF-8 and JSON.
- Data from the first ticket's build (263899e), opened by this one: dictionaries, keys, follows and a
  follower's `after` all carried over. Going back once there are siblings is refused.
- A write that the disk refuses, by a limit on file size. It got 507, and the last version was kept.
- Idempotency keys across members and keys. The limit on publishes across two keys, and on lookups.
- News: a key revoked during a wait, 110 waiting at once, 100 that hung up, a stop during a wait, a
  number changing hands, and a follower of 16 racing publishers, who got each one's last version.
- `GET /lookup` of up to 2,000 values beside 8,000 dictionaries (2 s), and paging through them all.
- 180 of the slowest publishes at once. About half got 503, and a small lookup took at most 0.3 s.
- Deleting an account with 20 of the largest dictionaries, with memory to spare: 0.6 s, or 2 s under load.
