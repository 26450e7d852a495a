# Reviews

## 2027-01-07, at 18fa463

### Bug
**Under some labels of extended communities, a value is decoded as a standard one.** Publish
`64500:*` for AS64500, and look up any of these:

    route.ext_communities: 64500:1
    attrs.extended_communities: 64500:1
    Transitive-Extended-Community: 64500:1
    Extended BGP Communities: 64500:1

- **Right answer:** `64500:1` is `unreadable`, as it is after `BGP.ext_community:`. Rule 9 in NOTES.md
  says that a value under a label of extended communities is never decoded as a standard one.
- **What it did:** `64500:1` is `known`, with the standard community's meaning. In the first three the
  label is left out as a label, so nothing in the reply shows that the value was an extended one.
- The same happens to `Carried extended communities: (1 community) Route Target: 64500:1`, though
  without `(1 community)` that value is `unreadable`.

It's a small bug: these labels were written by hand, and the routers' usual ones were all read rightly.

### For the owner to decide
Each of these follows README.md or NOTES.md, but could hurt a user. The worst is first.

1. **Following README.md's advice lets a stranger take over my sibling.** I publish AS3356 with
   `3549:7` and the sibling 3549, and withdraw my old copy under 3549, as it advises. A stranger, who
   got 403 until then, publishes `*:*` under 3549 with my operator's name. Now `3549:7` has the
   stranger's meaning, under my name and AS3549, and 3549's followers are told of that version. The
   ticket says that my dictionary wins on that value. Should that publish get 409? This and the next
   are NOTES.md's open question.
2. **A stranger can get onto any path by listing its hops.** AS3356 publishes `65000:*`, and a
   stranger's AS666 publishes `65000:1` with the siblings `[3356, 2914]`. With the path `3356`,
   `65000:1` is AS666's, at hop 1. With the path `2914`, which has published nothing, the reply's `path`
   shows the stranger's `operator`, with no sign that it's only a sibling. So giving a `path`, which
   README.md offers against strangers, no longer keeps them out. Anyone else who then lists 2914 gets a
   409 that names neither the number nor who holds it. One account can hold 200 numbers in this way.
3. **One part of a value can be decoded as another community.** `[[64500, 1], [70000, 1]]` gives
   `70000` as `1:4464`, though `(70000, 1)` and `70000:1` are unreadable.
   `Large Community: [396982, 1, 2]` gives `396982` as `6:3766`. Both are `known` if a dictionary
   describes them, though the route has neither. Should a bare number be read in those places?
4. **A few accounts can slow every lookup that has no `path` or `dictionary`.** In about a minute, 20
   accounts published 400 dictionaries of 10,000 entries like `*:0-500`. A new list of 16 values then
   took 0.9 s, one of 20 took 0.4 s, and one of 2,000 took 1.8 s. README.md's 0.1 s for 20 values is
   beside dictionaries of one entry.
5. **Some good values come back as unreadable.** In `64500:1 (RO) 64500:2 (DE)`, where `RO` is a
   country, `64500:2` is taken for an extended community. In Cisco's 32-bit form, `0:3356` is `3356`,
   which isn't read.

### What was tried, and was right
All of it was against the built server.
- About 6,200 lookups agreed with a separate model, field for field. They were mixed with 1,500 drawn
  publishes, and with siblings, paths, withdrawals, repeated lists and 23 stops or kills.
- About 70 pasted lists in routers' and JSON formats, odd paths and queries, and bad lists of siblings.
- A stranger's writes, each kind of key on routes that it shouldn't reach, and a repeated publish.
- Races for one AS number, one sibling and the quota of 20. Deleting an account during its publish,
  with and without a kill just after. Hanging up during a lookup that others were also making.
- Ten followers' requests waiting at once, and a follower's `after` across a restore from a backup.
- A second server on the same data, and a journal cut short. It refuses to start in both cases.
- Dictionaries of 10,000 entries in nearly 4 MiB, 2,000 values with the longest meanings, 64 callers at
  once, and 120 KB of repeated labels or brackets. Nothing panicked.
