# Notes

## Rules that must always hold
1. Of a dictionary's patterns that match my value, I get the one that covers the fewest values.
2. A dictionary with two overlapping patterns that cover equally many values is never published, and
   the refusal names both. No other dictionary is refused as ambiguous.
3. A community that's read and written again is the same text, and each part fits its width.
4. Every value that I paste comes back, in order, even if nobody has described it.
5. After a publish or a withdrawal, I get the same answer as decoding afresh.
6. Nobody else can change my dictionary, or override what it says about my AS's values, even by
   listing my AS as a sibling. My AS is the number that I published under. The one exception is a
   private AS number's dictionary, in a lookup whose path doesn't have that number.
7. If I follow a dictionary, I'm told of its newest version, even if I was away when it came.
8. A pattern matches just the values that its text says, and is the same pattern after it's saved.
9. A value under a label of extended communities is never decoded as a standard one.
10. Nothing that's published from now on has a control character in it, but for tabs and line feeds.
11. However many of the dictionaries that count describe my value, I get the winner among them all,
    the true count of the others, and the lowest ten of those.
12. With a path, a dictionary that doesn't count for a value never changes that value's result, and
    one that counts for no value doesn't slow the lookup.
13. With a path, I get the best and the next best among the dictionaries that count, whatever paths
    were asked about before.
14. A reply shows each dictionary at one version throughout, even during a publish.
15. A dictionary counts once for a value, however many of its numbers are on the path.
16. No two dictionaries list the same sibling, and a refused publish changes nothing.
17. While no dictionary has siblings, they change no answer and slow no lookup.
18. While I hold a number's dictionary, a stranger's listing that number changes no lookup's answer.
19. A well-known name or a bare number isn't read from a comment in parentheses, nor a bare number from
    a value's parts in square brackets.
20. Once I'm told that my account is deleted, my keys and dictionaries go within 30 seconds, however
    full the memory is, and even across a restart.

## Other rules
- A dictionary's numbers are the one that it's published under and its siblings, but for any whose
  own dictionary another member holds. Such a sibling is still shown, and counts again once that
  dictionary has gone.
- Without a path or a `dictionary`, every dictionary counts. With a path, one counts if any of its
  numbers is a hop, and its `hop` is the nearest of those. It also counts for a value that begins
  with one of its numbers, unless that's private (64512 to 65534, or 4200000000 to 4294967294).
- If several dictionaries that count describe a value, the one that's published under the value's
  first part wins, and next one that has that among its numbers. Among the rest the most specific wins,
  and then the nearest hop, or without a path the lowest AS number. Of two at one hop, the one that's
  published under that hop's number is the nearer.
- With a path, a result's `runner_up` is what would have won without the winner's dictionary. Its AS
  is one of the others that are counted, even if it isn't among the ten that are listed. It has no
  `hop` if it's off the path, and counts only by a sibling.
- A publish's `siblings` may be left out, null or empty, and then the dictionary has none, even if it
  had some before. Only `GET /dictionaries/:asn` shows them.
- A bad list of siblings gets its 400 before a tie's 422, then comes the 403 for another's dictionary,
  and then the 409 for a sibling that's taken, even by another of the same member's dictionaries.
- A path's words are parted by the spaces and separators of a list, and brackets only separate. A
  word is a 32-bit number or two 16-bit ones with a dot, with or without `AS` in any case. A last
  word of `i`, `e` or `?`, in either case, is ignored. A repeated number counts at its first place,
  however it's written. A reserved number, such as 0 or 65535, is a hop with no dictionary.
- A path with no words is no path, so it may go with `dictionary`. `i` alone is a path with no hops.
- `GET /lookup` refuses the first unknown name in its query before any other fault, and gives it as
  it was sent. An empty `path` or `dictionary` means none. Other routes ignore a query's unknown names.
- Any other word in a path, more than 100 hops, or a path with `dictionary` gets 400, with the
  `field` `path`, even if that dictionary doesn't exist. The message quotes the first bad word. A
  colon by itself is one, and so is a label such as `Path:`.
- The first account to publish for an AS number holds it, until it withdraws the dictionary or
  leaves.
- Anyone may describe any values. That needs no approval, and only the limits below cap it.
- "The same text" means the forms `64500:100` and `64500:1:2`. Other notations, such as
  `(64500,100)` or `no-export`, come back as they were pasted, beside that form.
- A standard pattern never matches a large community, or the other way round, so they never tie.
- A tie is refused even if a third, narrower pattern would win on every value that the two share.
  A refusal names one pair, as it was sent, with its `positions` counted from 0.
- A pattern is shown in its shortest form, so `5-5:0-65535` becomes `5:*`.
- A number can't have a sign or a leading zero, in a community, a pattern or a path.
- A category is any text of up to 40 characters. A meaning has up to 500, and an operator's name
  100.
- A publish gets 400, with the `field`, if one of those is blank or has a control character. Those
  are U+0000 to U+001F and U+007F to U+009F, so a carriage return is one. A dictionary that was
  saved with such text is served as it was saved, until its owner replaces or withdraws it.
- A lookup leaves out punctuation and labels, such as `Large Community:`, and nothing else. A value
  that's pasted twice comes back twice. A word that only mentions communities, such as
  `customer-community`, isn't a label unless it ends in a colon, and comes back as unreadable. So
  does `large` by itself. A label needs no space after it, as in `Community:no-export`, if it also
  needs no colon, is of extended communities or is `Standard:`. So `customer-community:5` is one word.
- `large`, `ext` or `extended` just before a label is part of it, unless that's `Standard:`, or there's
  punctuation between them and the label is one that needs its colon. A label's colon may have spaces
  before it if a quote comes first, as in `"extended" :`.
- `|` separates values, as `;` does. Each of Unicode's white space characters counts as a plain
  space, and so do U+200B and U+FEFF. Inside a value such as `(64500, 1)`, each comes back as a
  plain space, even a tab or a line break.
- Parentheses with commas in them are one value, as in `(64500, 1)`, if they hold a number and no
  well-known name. So `(no-export, blackhole)` is two values, `(alias, 65537)` and `(65537, 65538)`
  are each one unreadable value, and `(65537, 65538, 65539)` is a large community.
- An array in another, as in `[[64500, 1], [64500, 1, 2]]`, is one value if its numbers make a
  community.
- If parentheses hold an unreadable word that has no colon, their well-known names and bare numbers
  are unreadable too. In square brackets just the bare numbers are. Only a word's innermost pair
  counts, and braces and angle brackets aren't pairs. A bracket closes only a pair of its own kind, and
  an unclosed one runs to the end. A value such as `(70000, 1)` is one word in the pair around it.
- Extended communities come back as unreadable. That's everything from a label such as
  `Ext-Community:` up to the next label, and `rt`, `ro` or `soo` with the value after it. A count such
  as `(1 community)` doesn't end them.
- A well-known name, such as `no-export`, is read as its value, and is unknown until someone
  describes that value.
- A bare number is read as Cisco's 32-bit form if it's at least 65536, and is otherwise unreadable.
- Nobody can publish for the reserved AS numbers 0, 65535 and 4294967295, but any dictionary may
  describe their values.
- A publish replaces the whole dictionary, and is a new version even if nothing changed. Earlier
  versions aren't kept. After a withdrawal, versions start again at 1.
- Kept answers are in memory, so a restart or a full cache also drops them.
- A follower is told only of versions published since they began to follow. If several come before
  they ask, they get just the newest. Without `after`, they're told of it again.
- A follower's `after` still works once the data is restored from a backup, if the clock wasn't set
  back. They may be told of some versions again.
- A follow is of an AS number, so it outlasts a withdrawal, of which followers aren't told.
- Deleting an account deletes its dictionaries, follows and keys. Its keys end before the reply, and
  its dictionaries go one at a time just after it, usually within a second.
- A dictionary has at most 10,000 entries in a body of 4 MiB, and a lookup 2,000 values in a body of
  128 KiB or a request of 32 KB.
- A member has at most 20 dictionaries, 1,000 follows and 100 keys of each scope, and can try 60
  publishes a minute. Their sessions and keys can have 100 requests waiting for news at once.
  An address can make 600 lookups a minute by `GET /lookup`.
