# Notes

## Open questions
- **Whose word counts when two operators describe the same value?** SPEC.md refuses ties only within
  a dictionary, and lets a pattern's first half be a range, so dictionaries can overlap. If the most
  specific pattern won across all of them, a stranger's `64500:100` would override AS64500's own
  `64500:*`. So the dictionary of the AS that a value begins with comes first. Only if that doesn't
  describe the value does the most specific of the others win, and then the lowest AS number.
- **Who may publish for an AS number?** Nothing can be checked against a registry here, so the first
  account to publish for a number holds it until it withdraws the dictionary or leaves. There are no
  staff to settle a dispute.
- **Does "the same text" cover each router's own notation?** It's taken to mean `64500:100` and
  `64500:1:2`. Other notations, such as `(64500,100)` or `no-export`, come back as they were pasted,
  beside that form.

## Rules that must always hold
1. Of a dictionary's patterns that match my value, I get the one that covers the fewest values.
2. A dictionary with two overlapping patterns that cover equally many values is never published, and
   the refusal names both. No other dictionary is refused as ambiguous.
3. A community that's read and written again is the same text, and each part fits its width.
4. Every value that I paste comes back, in order, even if nobody has described it.
5. After a publish, I get the same answer as decoding afresh against the new version.
6. Nobody else can change my dictionary, or override what it says about my AS's values.
7. If I follow a dictionary, I'm told of its newest version, even if I was away when it came.
