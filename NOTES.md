# Notes

## Rules that must always hold
1. Every disclosure comes with a real path through enabled modules.
2. Nothing that leaves the phone is left off the label, unless the store exempts it.
3. Data joined to an identifier stays linked downstream, unless a declared step removes the link.
   That includes data that arrives in one message with data that's linked at the receiver, data that
   a service sends along with data that's linked there, and data that an identifier is made from.
   Nothing else is called linked, and every link has a real chain from an identifier.
4. A module or a service contributes nothing unless it's always on, one of the brand's features has
   it, or it's a service that the brand lists. Why it's on makes no difference to the label or the
   findings.
5. A label lists each pair of data type and purpose once. If a pair arises both linked and unlinked,
   it's listed as linked.
6. Where the store asks, a disclosure is shared exactly when a third party calls for it, linked or
   not. It's tracking exactly when its purpose is a tracking purpose, and its data is linked in a
   third party that calls for it. Each mark has real evidence through enabled modules.
7. A client's declarations pass only if they say exactly what the label says. That includes sharing
   and tracking, where the store asks.
8. If we say that removing a feature or a service drops a disclosure, or stops its sharing or
   tracking, it does. No feature or listed service that's enough by itself is left out, except that
   services are named for dropping a disclosure only where it stays even with no features.
9. A description with one of these slips gets no answer:
   - A send or a combination lists data that its module wouldn't hold even with every feature and
     service on, or a service would then hold no data. Data that only some brands supply is fine, and
     so is a service that gets nothing in just some brands.
   - The store covers or exempts data that the app lacks, or a purpose that none of the app's services
     has, or it has a tracking purpose that isn't one of its own. An empty list is fine.
   - A phone module says `third_party`, or a service doesn't though the store asks about sharing or
     tracking.
10. No slip in a brand crashes a caller of the library.

## Other rules

### Following data
- A label has only what reaches an outside service, and says whether it's linked there. Data that
  never leaves the phone isn't on it, even if it's linked.
- A server that uses different data for different purposes is written as several services.
- Services may combine data and send it on, to each other or to the phone. They can't collect.
- A send or a combination works on whichever of its data the module holds, so a message has only what
  its sender holds for this brand, whatever the receiver gets from others. One part is enough to make
  new data.
- Order within a module doesn't count: data that's linked there is linked in all that it sends,
  apart from sends with `unlinked_by`. Links don't travel upstream.
- Unlinked data is linked again if it's later joined to linked data.

### Evidence and order
- A label is in the store's order, and each path is a shortest one to the service that it names.
  That's the nearest service that calls for the disclosure, or if it's linked, the nearest where it is.
  For sharing or tracking, it's the nearest third party that makes it so. The path to a service where
  data is linked may have an unlinked step, if the link gets there another way.
- If several steps in a module join the same two kinds of data, the link names a combination first,
  then a message that comes in, and then one that goes out.
- A disclosure's findings come in this order: links, sharing, tracking, `repeated`. Each is listed
  if any of its declarations is wrong in that way.
- `drops` names features and then services, each once, in the brand's order. That order can also
  decide which features it names together, if several sets would do.

### Declarations
- Names have to match exactly. A brand with no declarations under the store's name has declared nothing.

### Refusals
- These slips are refused too: a phone module that nothing turns on, a service with no purpose, a send
  to its own module, a blank `unlinked_by`, and a phone module in a brand's `services`.
- A module's `runs`, a brand's `features` and `services`, and a declaration's `linked` have no default.
  `"third_party": null` is the same as leaving it out.
- One bad file stops the whole command, and one slip is named. A service that can never hold data is
  named only if the app and the store have no other slip.
- A service that doesn't say `third_party` when the store asks is reported as a slip in the app's file,
  since that's the one to mend.
