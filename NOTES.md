# Notes

## Rules that must always hold
1. Of a dictionary's patterns that match my value, I get the one that covers the fewest values.
2. A dictionary with two overlapping patterns that cover equally many values is never published, and
   the refusal names both. No other dictionary is refused as ambiguous.
3. A community that's read and written again is the same text, and each part fits its width.
4. A pattern matches just the values that its text says, and is the same pattern after it's saved.
5. Every value that I paste comes back, in order, even if nobody has described it.
6. A value under a recognized label of extended communities is never decoded as a standard one.
7. A well-known name or a bare number isn't read from a comment in parentheses, nor a bare number from
   a value's parts in square brackets.
8. However many dictionaries count for my value and describe it, I get the winner among them all, the
   true count of the others, the lowest ten of those and, with a path, the next best. Each counts once,
   however many of its numbers are on the path.
9. With a path, a dictionary that doesn't count for a value never changes that value's result, and
   one that counts for no value doesn't slow the lookup.
10. After a publish or a withdrawal, I get the same answer as decoding afresh, whatever paths were
    asked about before. Even during one, a reply shows each dictionary at one version throughout.
11. Nobody else can change my dictionary, or override what it says about the values of the AS that I
    published it under, unless that number is private and a lookup's path doesn't have it. A
    stranger's listing my AS as a sibling changes no lookup's answer.
12. No two dictionaries list the same sibling, and a refused publish changes nothing.
13. No new version has a control character in it, but for tabs and line feeds.
14. If I follow a dictionary, I'm told of its newest version, even if I was away when it came.
15. Once I'm told that my account is deleted, my keys have ended. My dictionaries then go one at a
    time, and my follows last, usually within a second and always within 30, however full the memory
    is, and even across a restart.

## Other rules
These are the ones that neither SPEC.md nor README.md gives.

### Publishing
- An account holds an AS number until it withdraws that dictionary or leaves.
- Nobody can publish for the reserved AS numbers 0, 65535 and 4294967295, but any dictionary may
  describe their values.
- A publish replaces the whole dictionary, and is a new version even if nothing changed. Earlier
  versions aren't kept. After a withdrawal, versions start again at 1.
- A standard pattern never matches a large community, or the other way round, so they never tie.
- A tie is refused even if a third, narrower pattern would win on every value that the two share.
  A refusal names one pair, as it was sent, with its `positions` counted from 0.
- A pattern is shown in its shortest form, so `5-5:0-65535` becomes `5:*`.
- A category is any text. A publish gets 400, with the `field`, if its operator, a meaning or a category
  is blank or has a control character. Those are U+0000 to U+001F and U+007F to U+009F, so a carriage
  return is one.
- A publish whose `siblings` are left out, null or empty has none. Only `GET /dictionaries/:asn` shows
  them. It also shows one whose dictionary another member holds, which counts again once that has gone.
- A bad list of siblings gets its 400 before a tie's 422, then comes the 403 for another's dictionary,
  and then the 409 for a sibling that's taken, even by another of the same member's dictionaries.

### Pasted lists
- "The same text" means the forms `64500:100` and `64500:1:2`. Other notations, such as
  `(64500,100)` or `no-export`, come back as they were pasted, beside that form.
- A number can't have a sign or a leading zero, in a community, a pattern or a path.
- A well-known name, such as `no-export`, is unknown until someone describes its value.
- A value that's pasted twice comes back twice. A word that isn't a label without its colon, such as
  `customer-community` or `large`, comes back as unreadable.
- A label needs no space after it, as in `Community:no-export`, if it also needs no colon, is of
  extended communities or is `Standard:`. So `customer-community:5` is one word.
- `large`, `ext` or `extended` just before a label is part of it, unless that's `Standard:`, or there's
  punctuation between them and the label is one that needs its colon. A label's colon may have spaces
  before it if a quote comes first, as in `"extended" :`.
- A count such as `(1 community)` doesn't end a run of extended communities.
- `rt`, `ro` or `soo` and the value after it are one unreadable value, unless that's a large community.
- `|` separates values, as `;` does. Each of Unicode's white space characters counts as a plain
  space, and so do U+200B and U+FEFF. Inside a value such as `(64500, 1)`, each comes back as a
  plain space, even a tab or a line break.
- Parentheses with commas in them are one value, as in `(64500, 1)`, if they hold a number and no
  well-known name. So `(no-export, blackhole)` is two values, `(alias, 65537)` and `(65537, 65538)`
  are each one unreadable value, and `(65537, 65538, 65539)` is a large community.
- An array in another, as in `[[64500, 1], [64500, 1, 2]]`, is one value if its numbers make a
  community.
- Only a word's innermost pair of brackets decides whether it's in a comment, and braces and angle
  brackets aren't pairs. A bracket closes only a pair of its own kind, and an unclosed one runs to the
  end. A value such as `(70000, 1)` is one word in the pair around it.

### Paths and queries
- A path's words are parted by the spaces and separators of a list. A word is a 32-bit number or two
  16-bit ones with a dot, and `AS` and a last `i` or `e` may be in any case. A reserved number, such
  as 0 or 65535, is a hop with no dictionary.
- A path with no words is no path, so it may go with `dictionary`, and an empty `dictionary` is none.
  `i` alone is a path with no hops.
- A path's 400 has the `field` `path`, and comes even if the `dictionary` doesn't exist. Its message
  quotes the first bad word. A colon by itself is one, and so is a label such as `Path:`.
- `GET /lookup` refuses the first unknown name in its query before any other fault, and gives it as
  it was sent. Other routes ignore a query's unknown names.
- A `runner_up`'s AS is one of the others that are counted, even if it isn't among the ten that are
  listed. It has no `hop` if it's off the path, and counts only by a sibling.
- Kept answers are in memory, so a restart or a full cache also drops them.

### Following
- A follower is told only of versions published since they began to follow. If several come before
  they ask, they get just the newest. Without `after`, they're told of it again.
- A follower's `after` still works once the data is restored from a backup, if the clock wasn't set
  back. They may be told of some versions again.
- A follow is of an AS number, so it outlasts a withdrawal, of which followers aren't told.
