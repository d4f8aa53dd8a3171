# Notes

## Open questions
- **May a warden enter an observation late?** The spec seals the past, so the answer here is no: an
  update may not be earlier than the store's latest one, whichever burrow that was for. Notebooks
  from several wardens have to be merged in time order before they are loaded.
- **What if a full page has no keys to divide?** A page that holds one burrow (or an index page with
  one current child) splits by time even when its superseded entries don't exceed the share, since
  a key split would free no room. That is the only exception to the spec's rule.

## Rules that must always hold
1. Asking about a past moment gives the same answer before and after any split, kill or later update.
2. A burrow's history lists each of its updates exactly once, oldest first, however often it was copied.
3. A full page splits by time when its superseded entries exceed the chosen share, and otherwise by key.
4. An update that was acknowledged is never lost, and a command that is cut off saves all of its
   updates or none.
5. A sealed page never changes.
6. A damaged file is reported, and never gives a wrong answer.
