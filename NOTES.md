# Notes

## Open questions for the owner
1. **Is data that's linked to a person, but never leaves the phone, on the label?** We assumed not.
   A label has only what reaches an outside service, and says whether it's linked there.
2. **Does sending data in one message with an identifier join them?** We assumed so, since the
   receiver can read them side by side. Data that travels apart is written as separate sends.
3. **Where do purposes come from?** We assumed that each outside service has purposes, and that they
   apply to all that it holds. A server that treats data differently is written as several services.
4. **"Each data type and purpose once"** is read as once for each pair. If a pair arises both linked
   and unlinked, it's listed once, as linked.

## Rules that must always hold
1. Every disclosure comes with a real path through enabled modules.
2. Nothing that leaves the phone is left off the label, unless the store exempts it.
3. Data joined to an identifier stays linked downstream, unless a declared step removes the link.
   Nothing else is called linked.
4. Disabled modules contribute nothing.
5. A label lists each data type and purpose once.
6. A client's declarations pass only if they say exactly what the label says.
7. If we say that removing a feature drops a disclosure, it does, and no such feature is left out.
