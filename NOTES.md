# Notes

## Rules that must always hold
1. Every disclosure comes with a real path through enabled modules.
2. Nothing that leaves the phone is left off the label, unless the store exempts it.
3. Data joined to an identifier stays linked downstream, unless a declared step removes the link.
   That includes data that arrives in one message with data that's linked at the receiver, data that
   a service sends along with data that's linked there, and data that an identifier is made from.
   Nothing else is called linked, and every link has a real chain from an identifier.
4. Disabled modules contribute nothing.
5. A label lists each data type and purpose once.
6. A client's declarations pass only if they say exactly what the label says. That includes sharing
   and tracking, where the store asks.
7. If we say that removing a feature drops a disclosure, it does, and no such feature is left out.
   The same goes for the brand's services, where a disclosure stays even with no features.
8. No app gets an answer if a send or a combination lists data that its module wouldn't hold even
   with every feature and service on, or if one of its services would then hold no data. Data that
   only some brands supply is fine, and so is a service that gets nothing in just some brands.
9. No store gets an answer if it covers or exempts data that the app lacks, or a purpose that none of
   the app's services has. A type or a purpose with an empty list is fine.
10. Where the store asks, a disclosure is shared exactly when a third party calls for it, linked or
    not. It's tracking exactly when its purpose is a tracking purpose, and its data is linked in a
    third party that calls for it. Each mark has real evidence through enabled modules.
11. If we say that removing a feature or a service stops sharing or tracking, it does, and no such
    feature or service of the brand is left out.
12. No store that asks about sharing or tracking gets an answer unless every service says
    `third_party`. No phone module may say it, and a tracking purpose has to be one of the store's.
13. A brand's label and findings are the same whether it lists a service that one of its features
    brings, or leaves it out.
14. A service contributes nothing unless it's always on, the brand lists it, or one of the brand's
    features brings it.
15. No slip in a brand crashes a caller of the library.

## Other rules
- A label has only what reaches an outside service, and says whether it's linked there. Data that
  never leaves the phone isn't on it, even if it's linked.
- Each outside service has purposes, which apply to all that it holds. A server that treats data
  differently is written as several services.
- A label lists each pair of data type and purpose once. If a pair arises both linked and unlinked,
  it's listed as linked.
- New data is disclosed as its own type alone. If only interests are sent, the position behind them
  "stays on the phone", and if the store exempts interests, nothing is disclosed.
- Sending data in one message with an identifier joins them. Data that travels apart is written as
  separate sends.
- A send or a combination works on whichever of its data the module holds. One part is enough to
  make new data, which is linked if any part is. If it's an identifier, the parts that the module
  holds are joined to it there. Plain data that's made passes no link back to its parts.
- Order within a module doesn't count: data that's linked there is linked in all that it sends,
  apart from sends with `unlinked_by`. Links don't travel upstream.
- A message is joined at its receiver, on the phone or outside, unless it has `unlinked_by`. It has
  only what its sender holds for this brand, whatever the receiver gets from others.
- A service's message is also joined at that service, unless it has `unlinked_by` or its receiver is
  off. A phone module's isn't. If a combination or an incoming message joins the same two kinds of data
  there, the link names that step instead.
- Unlinked data is linked again if it's later joined to linked data.
- A message with an identifier in it can't be `unlinked_by` anything, not even hashing.
- Services may combine data and send it on, to each other or to the phone. They can't collect.
- A module or a service stays on while any of the brand's features has it. A service that's on for
  several reasons counts once. A brand can't list a phone module in its `services`.
- These slips could hide a disclosure, and are refused: unknown fields, unknown names, a phone
  module that nothing turns on, a service with no purpose, and data or a purpose that the store
  doesn't either cover or exempt. One bad file stops the whole command, and one slip is named.
  A service that can never hold data is named only if the app and the store have no other slip.
- A field that's given twice is refused, and so is a send to its own module or a blank `unlinked_by`.
  A module's `runs`, a brand's `features` and `services`, and a declaration's `linked` have no default.
- A brand with no declarations under the store's name has declared nothing. Declarations under
  another store's name are accepted, and ignored. A declaration in words that the store doesn't have
  is needless. Names have to match exactly.
- `drops` says what happens when the brand's own file is edited. A listed service stays when a feature
  is removed, and a brought one goes with the last feature that brings it.
- Where no one feature drops a disclosure, `drops` names one set that does, from which no feature
  can be spared. A smaller set may exist. For ending a link, it tries only single features.
- A label is in the store's order, and each path is a shortest one to the service that it names.
  That's the nearest service that calls for the disclosure, or if it's linked, the nearest where it is.
  For sharing or tracking, it's the nearest third party that makes it so. The path to a service where
  data is linked may have an unlinked step, if the link gets there another way.
- A service that doesn't say `third_party` when the store asks is reported as a slip in the app's file,
  since that's the one to mend. `"third_party": null` is the same as leaving it out.
- A disclosure's findings come in this order: links, sharing, tracking, `repeated`. Each is listed
  once, if any of its declarations is wrong in that way.
- To stop sharing or tracking, `drops` tries only single removals, and names features and then services.
  To drop a disclosure that stays with no features, it tries single services, with every feature kept.
  Each is named once, in the brand's order. A service that's always on, or that one of the brand's features
  brings, is never named, even if the brand lists it, since taking it off the list wouldn't turn it off.
