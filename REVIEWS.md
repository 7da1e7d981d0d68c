# Reviews

## 2027-01-07, at 1779c2b

No wrong label, finding or advice was found. There are two bugs: a slow `drops`, and a panic in the library.

### What I tried
- All four commands against a model of my own, on 6,000 random apps with eight brands each, half of
  which list the services that they're brought. It compared labels, marks, findings, advice and their
  order, and walked the printed paths. Nothing differed. The ticket's six cases also hold.
- Files with repeated keys, nulls, misspelled fields, wrong types, a byte-order mark or another encoding,
  and files that are cut short, doubled, swapped or piped. Names with control characters, a bad brand
  among good ones, and the same brand twice. Each was refused, or answered rightly.
- The library from another project, with README.md's sample, and apps of up to 120 features for speed.

### Bug 1: `drops` takes minutes if features bring services and the app makes data from other data
The input is of the size that README.md times: 60 features, and 80 kinds of data in a message to each
of 30 services. Three of the kinds are made from the rest, as a profile would be. This writes the files:

    import json
    D = [f"d{i}" for i in range(77)]; Y = ["interests", "segment", "score"]; S = [f"s{i}" for i in range(30)]
    M = {s: {"runs": "outside", "purposes": [f"u{i % 6}"]} for i, s in enumerate(S)}
    M["hub"] = {"runs": "phone", "always_on": True, "combines": [{"data": D, "makes": y} for y in Y],
                "sends": [{"data": D + Y, "to": s} for s in S]}
    for f in range(60):
        d = [D[(4 * f + j) % 77] for j in range(4)]
        M[f"m{f}"] = {"runs": "phone", "collects": d, "sends": [{"data": d, "to": "hub"}]}
    def save(name, value): json.dump(value, open(name, "w"))
    app = {"data": dict.fromkeys(D + Y, "plain") | {"d0": "identifier"}, "modules": M}
    save("brings", app | {"features": {f"f{f}": [f"m{f}", S[f % 30]] for f in range(60)}})
    save("plain", app | {"features": {f"f{f}": [f"m{f}"] for f in range(60)}})
    save("store", {"name": "S", "purposes": {f"P{p}": [f"u{p}"] for p in range(6)},
                   "data_types": {f"T{t}": D[t::30] for t in range(30)} | {y: [y] for y in Y}})
    save("brand", {"name": "B", "features": [f"f{f}" for f in range(60)], "services": []})
    save("lister", {"name": "B", "features": [f"f{f}" for f in range(60)], "services": S})

It should take about the 2 seconds a brand that README.md gives for that size, as it does when the brand
lists the same services and gets the same label.

| Command | One brand | Forty copies of it |
|-|-|-|
| `labels drops plain store lister` | 1.8 s | 76 s |
| `labels drops brings store lister` | 1.9 s | not run |
| `labels drops brings store brand` | 19.5 s | stopped after 560 s, with nothing printed |

`labels label brings store brand` takes 0.03 s. In a similar app with just one kind of made data, and
half of the services listed, forty brands' `drops` took 215 s.

### Bug 2: `Brand.brought_services` panics on an unknown feature
This is minor. The command can't get there, and README.md doesn't name the method, but `stet doc` offers
it to a project that adds the library, and gives no condition for calling it. With any app that lacks
the feature "nope":

    Brand { name: "B", features: ["nope"], services: [] }.brought_services(app)

A slip in a client's file shouldn't end the caller's program. `Labeler` refuses this brand with
`unknown feature 'nope'`. This call stopped with `MissingKey at src/brand.stet:71`.

### For the owner to decide
Each of these follows README.md or NOTES.md, and I saw it happen. In the first five, a label can say
too little with no warning.

1. **A forgotten service still goes unnoticed,** unless a feature brings it. With examples/app.json, a
   brand with ads, store_finder and `"services": []` passes `check` by declaring Crash Data alone, though
   its modules send to ad_network and maps. The example pharmacy still lacks maps in this way. Should
   there be a warning when an enabled module sends to a service that's off?
2. **Data that's sent apart to one company isn't linked.** If login sends account_id to an ad network, and
   gps sends it position, Location is `Ads, not linked, shared`, and isn't tracking, unless the
   description says that the network combines them.
3. **Made data hides what it's made from.** With ads, store_finder and ad_network in examples/app.json,
   interests that are made from position reach the ad network, linked. The label has no Location, and
   `trace` says `position: stays on the phone; never linked`.
4. **A hashed identifier can pass as unlinked.** Sending email with `"unlinked_by": "hashing"` is refused.
   But making a `plain` email_hash from it, and sending that in the same way to an ad network, gives
   `Ads, not linked, shared`. Any words count as a step, even `"unlinked_by": "none"`.
5. **A store that leaves out `asks_sharing` and `tracking_purposes` checks neither.** Without them, the
   brand in examples/tracking passes with `"shared": false` and `"tracking": false`.
6. **`drops` departs from the ticket's "just as if the brand had listed it",** as NOTES.md asks. If coupons
   brings metrics, it says `to drop it, remove coupons`, and for a brand that also lists metrics,
   `it stays even with no features`. Both are true of the brand's own file, so I'd keep this.

## 2027-01-07, a second review, at e107a3b

I found no new bug. The code hasn't changed since the review above, so its two bugs are still open.

### What I tried
- Changes that mustn't matter, on 1,500 random apps with cycles, empty messages and overlapping store terms.
  Shuffling the files changed no disclosure or mark. Doubling every list changed no output. Nor, but for
  the names, did giving modules, data, features and purposes the same Polish names.
- Taking the printed advice in those apps, about 9,000 lines of it, and asking for the label again. It
  always worked, no joint drop had a feature to spare, and a client who copied the label passed `check`.
- The command line: links, a folder, a slow pipe, a file name that isn't UTF-8, a full disk and 20,000
  brands. Keys repeated under an escape, deep nesting, an invisible `unlinked_by`, and Unicode line breaks.
- The library: forty tasks on one `Labeler`, use after a refusal, editing the app after making a
  `Labeler`, an empty app, and writing the three inputs as JSON and reading them back.
- Speed with no brought services. A ring of 20,000 modules, or a message of 3,000 kinds, takes at most
  half a second. `drops` takes 1.9 s a brand with ten kinds of made data at bug 1's size. The slowest
  was 4 s a brand, for 100 features whose 300 modules each send 21 kinds to four services.

### For the owner to decide
Each of these follows README.md or NOTES.md, and I saw it happen. In the first three, a label can say
too little with no warning.

1. **A server that sends data with an identifier isn't taken to have joined them itself.** In
   examples/tracking, remove backend's `combines`, and have it send `["account_id", "position"]` to
   network. `check` tells the client `needless link: Location for Functionality`, though backend had to
   know whose position it was. If that message goes to a mailer of our own, and network still gets position
   alone, the line is `Ads, not linked, shared`, with no tracking. Should a message join at its sender too?
2. **A service that nothing sends to is accepted, so a forgotten send goes unnoticed.** Give the example
   bakery ads and ad_network, and `check` finds two missing disclosures. Delete banners' `sends`, and it
   passes, though ad_network then gets no data in any brand. Should that app be refused, like one with
   a phone module that nothing turns on?
3. **A forgotten `collects` is hidden by a feature that the brand lacks.** Add to the example app a courier
   that sends position to maps but omits its `collects`, and let gps send it position too. A brand with
   courier and maps, but no gps, gets no Location.
4. **A joint drop can cost more features than it needs to, depending on the order of the brand's list.**
   Add `"video_ads": ["banners"]` to the example app. A brand with ad_network, and the features ads,
   video_ads, shop, store_finder and delivery, is told to drop Advertising Data by removing
   `shop and store_finder and delivery together`. With the two ad features listed last, it's
   `ads and video_ads together`. The output doesn't say that another set would do.
5. **`drops` leaves out two kinds of remedy.** The example pharmacy is told that Product Interaction
   `stays even with no features`, but not that taking metrics off its `services` drops it. And if two
   login features each link some data, there's no `to unlink it` line, so it reads as if it weren't linked.
