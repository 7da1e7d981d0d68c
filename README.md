# Branded app privacy labels

An agency ships one app under many clients' brands, each with its own features and outside services.
An app store wants a privacy label for every brand. This library, written in Stet and with a small
command, works that label out from the developers' description of the app. It also checks what each
client has declared, and says what a client could remove to have less to disclose.

A label is a list of *disclosures*. Each says that one type of data leaves the phone for one purpose,
and whether it's *linked*, which means that it can be tied to a person. An identifier, such as an
account's number, is linked, and so is any data that's joined to one.

## Run it

Build the command in this folder:

    stet build src/labels/main.stet -o tmp/labels

It reads three kinds of JSON file: the app, the store's definitions, and one or more brands. `label`
prints each brand's disclosures, with the path by which the data leaves the phone:

    $ tmp/labels label examples/app.json examples/store.json examples/brands/bakery.json
    Piekarnia Żuraw (App Store)
      Precise Location
        App Functionality, not linked
          path: gps collects position; gps sends position to maps
      Crash Data
        App Functionality, not linked
          path: shell collects crashes; shell sends crashes to crash_desk

`check` compares the label with what the client declared. This pharmacy left out one disclosure, didn't
say that another is linked, and declared a third that it needn't have:

    $ tmp/labels check examples/app.json examples/store.json examples/brands/pharmacy.json
    Apteka Pod Lipą (App Store)
      missing: Purchase History for Analytics
        path: basket collects orders; basket sends orders to events; events sends orders to metrics, unlinked by daily totals
      missing link: Product Interaction for Analytics
        path: shell collects taps; shell sends taps to events; events sends taps to metrics
        link: login collects account_id; login sends account_id to events; events joins account_id to taps; events sends taps to metrics
      needless: Photos or Videos for App Functionality

`drops` says which features to remove to drop each disclosure, or to end its link. If a disclosure
stays even with no features, it names the services whose removal would drop it:

    $ tmp/labels drops examples/app.json examples/store.json examples/brands/pharmacy.json
    Apteka Pod Lipą (App Store)
      Email Address for App Functionality
        to drop it, remove accounts
      User ID for App Functionality
        to drop it, remove accounts
      Purchase History for Analytics
        to drop it, remove shop and delivery together
      Purchase History for App Functionality
        to drop it, remove shop and delivery together
        to unlink it, remove accounts
      Product Interaction for Analytics
        it stays even with no features
        to drop it, remove service metrics
        to unlink it, remove accounts
      Crash Data for App Functionality
        it stays even with no features

`trace` says whether each kind of data leaves the phone, and where it's linked:

    $ tmp/labels trace examples/app.json examples/store.json examples/brands/bakery.json
    Piekarnia Żuraw (App Store)
      taps: stays on the phone; never linked
      crashes: held outside by crash_desk; never linked
      position: held outside by maps; never linked
      camera_frames: stays on the phone; never linked

The exit code is 0, or 1 if `check` found something, 2 for bad input and 3 if output was lost.

## The three files

**The app** ([example](examples/app.json)) has three parts. Its `data` names each kind of data, and
says whether it's an `identifier` or `plain`. Its `modules` are the parts of the app on the phone, and
the outside services. Its `features` each list the modules that they turn on. A module has these fields:

| Field | Meaning |
|-|-|
| `runs` | `phone`, or `outside` for a service |
| `always_on` | true if every brand has it |
| `purposes` | what a service uses all of its data for |
| `third_party` | true if a service is another company, using the data for itself, and false if it isn't |
| `collects` | the data that a module on the phone gathers |
| `combines` | groups of `data` that it joins. A group's `makes` names new data that's made from it |
| `sends` | messages, each with its `data`, the module that it goes `to`, and perhaps an `unlinked_by` |

An app is refused if a send or a combination lists data that its module wouldn't hold even with every
feature and service on, or if a service would then hold no data at all. That usually means that a
`collects` or a send was forgotten. Data that only some brands supply is fine, and so is a service that
gets nothing in just some brands.

**The store** ([example](examples/store.json)) has a `name`, and lists the app's data under its
`data_types` and the app's purposes under its `purposes`. What it doesn't ask about goes in
`exempt_data` or `exempt_purposes`. It's refused if it names data that the app lacks, or a purpose
that none of the app's services has, so give a type that the app has no use for an empty list. A service
*calls for* a disclosure if it holds data of that type and has that purpose.

**A brand** ([example](examples/brands/pharmacy.json)) has a `name`, its `features`, its outside
`services`, and what the client `declared`, under each store's name.

## When data is linked

An identifier is linked wherever it's held. A link spreads to other data in these ways, and no others:

- **Sending.** Linked data is still linked when it arrives, and so is the rest of its message.
- **At a receiver.** If any of a message's data is linked at its receiver, however that came about, all
  of it is linked there. The receiver may be on the phone or outside.
- **At a sender.** If any of a service's message is linked in that service, all of it is linked there,
  unless the receiver is off. That doesn't go for a message from a module on the phone.
- **Combining.** If any data in a group is linked, so is the rest, and so is what the group makes. If
  the group makes an identifier, its parts are linked.

A message with `unlinked_by` carries no link, and joins nothing at either end. That field names the step
that removes the link, such as `"daily totals"`. Such a message can't have an identifier in it.

## A feature can bring its services

The example pharmacy has delivery and doesn't list maps, so its label says nothing of location. To mend
that for every brand at once, add the service to the feature in examples/app.json:

    "delivery": ["basket", "gps", "maps"]

Each brand with delivery then has maps, and `check` gives the pharmacy one more finding:

    missing: Precise Location for App Functionality
      path: gps collects position; gps sends position to maps

A service counts once, even if several features bring it, it's always on or the brand lists it too. A
brand still has to give `services`, which may be empty, and may list one that no feature of its brings.

Listing a service that's brought matters only to `drops`, which says what would happen if you edited the
brand's file. A brought service goes with the last feature that brings it, and a listed one stays.
`drops` never says to remove a service that one of the brand's features brings, since it would stay on.

## Sharing and tracking

A store asks about sharing with `asks_sharing`, and about tracking by listing any of its own purposes
in `tracking_purposes`. If it asks either, every service in the app has to say `third_party`. A
declaration's `shared` and `tracking` are false if they're left out, and ignored if the store doesn't
ask. These lines are from the app, the store and the brand in [examples/tracking](examples/tracking):

    "network": {"runs": "outside", "third_party": true, "purposes": ["ads"]}

    "asks_sharing": true,
    "tracking_purposes": ["Ads"]

    {"data_type": "Location", "purpose": "Ads", "linked": true, "shared": true, "tracking": true}

A disclosure is *shared* if any service that calls for it is a third party, linked or not. It's
*tracking* if its purpose is a tracking purpose, and its data is linked in a third party that calls for
it. Being linked in one service and shared with another isn't enough. `label` prints these two *marks*
with their evidence:

    $ tmp/labels label examples/tracking/app.json examples/tracking/store.json examples/tracking/brand.json
    B (S)
      Location
        Ads, linked, shared, tracking
          path: gps collects position; gps sends position to backend
          link: login collects account_id; login sends account_id to backend; backend joins account_id to position
          shared: gps collects position; gps sends position to backend; backend sends position to network
          tracking: gps collects position; gps sends position to backend; backend sends position to network
          tracking link: login collects account_id; login sends account_id to backend; backend joins account_id to position; backend sends position to network
        Functionality, linked
          path: gps collects position; gps sends position to backend
          link: login collects account_id; login sends account_id to backend; backend joins account_id to position
      Used to track: Location

`check` reports sharing and tracking that are missing or needless, and `drops` says how to stop them:

    $ tmp/labels drops examples/tracking/app.json examples/tracking/store.json examples/tracking/brand.json
    B (S)
      Location for Ads
        to drop it, remove finder
        to unlink it, remove accounts
        to stop sharing, remove finder or service network
        to stop tracking, remove accounts or finder or service network
      Location for Functionality
        to drop it, remove finder
        to unlink it, remove accounts

## The library

Add it to your project with `stet add DIR agency/privacy`, where DIR is this folder. Start from
`Labeler` in [privacy.stet](privacy.stet), which has `label`, `check`, `removals` and `fates`. It
uses no files. Build an `App`, a `Store` and a `Brand` as records, or read them from JSON. Use
`decode_strict`, since plain `decode` would skip a misspelled `sends`, and hide its disclosures.

    import agency/privacy { App, Brand, Labeler, Store }
    import json

    pub fn is_declared_correctly(app_json: Str, store_json: Str, brand_json: Str) -> Bool {
      labeler = Labeler(json.decode_strict<App>(app_json), json.decode_strict<Store>(store_json))
      labeler.check(json.decode_strict<Brand>(brand_json)).findings.is_empty()
    }

A `Disclosure` has its evidence in `shared` and `tracking`, and a `Removal` has its advice in
`stop_sharing` and `stop_tracking`. Each is none where it doesn't apply. If its `drop` is `:unavoidable`,
the disclosure stays even with no features, but removing any one of its `dropping_services` drops it.

## What's proved

These hold of what `Labeler` returns, for every app, store and brand:

- **Labels.** Every disclosure has a path that starts where an enabled module collects data, takes
  only described steps through enabled modules, and ends at a service where the store asks for that
  disclosure. Every such path has its disclosure on the label. Disabled modules hold no data.
- **Links.** Identifiers are linked, and so is the data that a module makes one from. A link survives
  every combination, and every send that has no `unlinked_by`. If any data in such a send is linked at
  the receiver, so is the rest. The same goes at the sender, if that's a service and the receiver is on.
  A disclosure is linked exactly when its data is linked in a service that calls for it, and then it
  has a real chain of steps from an identifier.
- **Sharing and tracking.** A disclosure is marked exactly when the store asks and the rules above
  say so. Each mark has a real path through enabled modules to a third party that calls for it, and
  tracking has a real chain from an identifier to the same data there.
- **Services.** A brand's label, findings and `trace` are the same, down to their evidence and order,
  whether or not it lists a service that one of its features brings. A service holds no data, and so is
  on no disclosure's path, unless it's always on, the brand lists it or one of its features brings it.
- **`check`.** A brand passes exactly when what it declared to this store has each line of its label
  once, with the right link, the right sharing and tracking where the store asks, and nothing else.
  Otherwise the findings are exactly the differences and the repeats, each listed once.
- **Dropping a disclosure.** `drops` advises on each disclosure once. It names exactly the features
  whose removal alone would drop it, and exactly those whose removal would keep it but end its link.
  If no one feature is enough, it names a set that is, with none to spare, though a smaller one may
  exist. Or it says that the disclosure stays even with no features, which is true while the brand
  lists the same services. Then, and only then, it names exactly the entries in `services` whose
  removal alone would drop it. A brand that takes the advice to drop a disclosure gets a label
  without it.
- **Stopping sharing or tracking.** `drops` names exactly the entries in the brand's own `features` and
  `services` whose removal alone would stop it, and a brand that removes one gets a label without that
  mark. A service that's always on, or that one of the brand's features brings, is never named, even if
  it's the only third party.
- **`trace`.** Each kind of data that's held is listed with exactly the services that hold it, and
  exactly the modules where it's linked.
- **Refusals.** An app, a store or a brand is refused exactly when it breaks a rule in its `is_valid`
  (in src/app.stet, src/definitions.stet and src/brand.stet), or when the store asks about sharing or
  tracking and a service doesn't say `third_party`. So these slips, among others, never get an answer:
  - In the app: an unknown module or kind of data, an identifier in a message with `unlinked_by`, a send
    or a combination of data that its module can never hold, a service that can never hold any data, or
    `third_party` on a phone module.
  - In the store: data or a purpose that it neither covers nor exempts, one that the app lacks, or a
    tracking purpose that isn't the store's.
  - In a brand: an unknown feature or service. A misspelled declaration isn't refused: `check` calls it
    needless, or ignores it if it's the store's name that's misspelled.
- **No crashes.** No method of `Labeler` or `Brand` that a caller can use panics, whatever it's given.

A label is a map keyed by data type and purpose, so it can't list a pair twice.

## Where the proofs stop

- They begin at the `App`, `Store` and `Brand` records and end at `Labeler`'s answers. They don't
  cover the JSON or the command.
- They're about calls that return. That a call ends, and has enough memory, is only tested. They
  take it that Stet's own libraries work as they say.
- They rest on definitions: of a step in [src/hops.stet](src/hops.stet), of what a store asks for in
  [src/definitions.stet](src/definitions.stet), and of paths and links in
  [src/edition.stet](src/edition.stet). To test those, links, labels, marks, advice and refused apps are
  compared with a slow, separate model on random apps.

## What's only tested

- The tests cover reading the files, and refusing fields that are unknown, missing or given twice.
- They cover all that's printed, the exit codes, and that a refusal's reason names a slip that's really
  there.
- They check the order of labels, findings and advice, that a path is a shortest one and goes to the
  nearest service, and that a line of `drops` or `trace` repeats no name.
- They check which set `drops` names if several would do. It's the one for a brand that lists what its
  features bring, wherever that's right for this brand too.
- test/agency.py runs the largest inputs and prints their times, but sets no limit on them.
  test/brought_speed.py checks, on four apps that make data from other data, that `drops` takes at most
  about twice as long for brought services as for listed ones.

## Limits

**Nothing can check that the description matches what the app really does.** A forgotten `collects` is
caught only if nothing else could bring that data to the module, and the module sends or combines it.
A forgotten send is caught only if that leaves a service with no data at all, or a later step without
its data. The example store is made up, and isn't any real store's rules.

**A label can say less than you'd expect,** in each of these ways:

- A send to a service that's off is ignored without a warning.
- Data that's sent apart to one company isn't linked, unless the description joins it there.
- Made data is disclosed as its own type alone, and not as the data that it's made from.
- We trust `plain` and `unlinked_by`, so a hashed identifier must be described as an `identifier`.
- We go by a third party's stated purposes, and can't know what it really does with the data.

**A label can also say more.** A description can't say whether a shared value, such as a timestamp,
really ties two messages together, so we take it that it does. If one message has an account with a
`timestamp`, and another to the same receiver has a `timestamp` with a position, the position is linked.
Where it doesn't tie them, give each use its own name, such as `login_time` and `fix_time`, or write
separate sends.

**`drops` doesn't give every remedy.** If it names several features together, none of them can be spared,
but a smaller set may exist. To end a link, or to stop sharing or tracking, it tries only single removals.

**`drops` is the slow command.** For forty brands of an app with 330 modules, it takes about 2 seconds,
and the other commands under a tenth of one. If the store asks about sharing and tracking, it's about 3
seconds, and a tenth. If each feature brings a service too, `drops` takes about 5 seconds. Time grows
with the square of a message's size, and for `drops`, of the number of features. With 60 features, and 80
kinds of data in a message to each of 30 services, `drops` takes 2 seconds a brand. If anything is shared
or tracking, it also follows the data once more for each of the brand's services.
