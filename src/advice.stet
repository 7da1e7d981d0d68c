// The advice that `drops` gives on one disclosure, and what it takes for that to be right. Finding
// it is removal.stet's job.
import ./definitions { Mark, Store, Topic }
import ./edition { Edition }

pub data Removal {
  topic: Topic,
  drop: Drop,
  unlinking: List<Text>,  // Removing any one of these keeps the disclosure, but ends its link.
  stop_sharing: Stop? = none,  // This is none if it isn't shared.
  stop_tracking: Stop? = none,  // This is none if it isn't tracking.

  // Removing any one of these drops the disclosure. It's empty unless `drop` is :unavoidable.
  dropping_services: List<Text> = [],
}

// Removing any one of these is enough. If both lists are empty, no one removal is.
pub data Stop { features: List<Text>, services: List<Text> }

pub type Drop =
  | any_of(List<Text>)  // Removing any one of these features is enough.
  | all_of(List<Text>)  // No one feature is. These are together, and none of them can be spared.
  | unavoidable         // It's there even with no features.

// What it says is so, and it leaves out no removal that would be enough by itself.
pub spec fn is_right(removal: Removal, edition: Edition, store: Store) -> Bool {
  opaque
  (every feature: Text {
    removal.unlinking.has(feature) == unlinks(edition, store, removal.topic, feature)
  })
    and (every feature: Text {
      (removal.drop is :any_of(named) and named.has(feature))
        == drops(edition, store, removal.topic, feature)
    })
    and (every service: Text {
      removal.dropping_services.has(service)
        == (removal.drop is :unavoidable and service_drops(edition, store, removal.topic, service))
    })
    and is_right_stop(removal.stop_sharing, edition, store, removal.topic, :shared)
    and is_right_stop(removal.stop_tracking, edition, store, removal.topic, :tracking)
    and match removal.drop {
      :any_of(named) => named.size > 0
      :all_of(named) => named.size > 1 and drop_together(edition, store, removal.topic, named)
      :unavoidable => is_unavoidable(edition, store, removal.topic)
    }
}

// There's advice just if the topic has the mark, and it names just the removals that would end
// that.
pub spec fn is_right_stop(
  advice: Stop?,
  edition: Edition,
  store: Store,
  topic: Topic,
  mark: Mark,
) -> Bool {
  opaque
  (advice is not none) == edition.marks(store, topic, mark)
    and if advice is some(stop) {
      (every feature: Text {
        stop.features.has(feature)
          == (edition.features.has(feature)
            and not edition.without([feature]).marks(store, topic, mark))
      })
        and every service: Text {
          stop.services.has(service)
            == (edition.services.has(service)
              and not edition.without_service(service).marks(store, topic, mark))
        }
    }
}

// Whether removing this feature alone takes the topic off the label.
pub spec fn drops(edition: Edition, store: Store, topic: Topic, feature: Text) -> Bool {
  edition.features.has(feature) and not edition.without([feature]).discloses(store, topic)
}

// Whether taking this service alone off the brand's list does, with every feature kept.
pub spec fn service_drops(edition: Edition, store: Store, topic: Topic, service: Text) -> Bool {
  edition.services.has(service) and not edition.without_service(service).discloses(store, topic)
}

pub spec fn unlinks(edition: Edition, store: Store, topic: Topic, feature: Text) -> Bool {
  edition.features.has(feature)
    and edition.discloses_linked(store, topic)
    and edition.without([feature]).discloses(store, topic)
    and not edition.without([feature]).discloses_linked(store, topic)
}

// Whether removing all of these takes the topic off the label, and sparing any one of them doesn't.
pub spec fn drop_together(edition: Edition, store: Store, topic: Topic, named: [Text]) -> Bool {
  not edition.without(named).discloses(store, topic) and every spared in named {
    edition.features.has(spared) and edition.without(all_but(named, spared)).discloses(store, topic)
  }
}

pub spec fn all_but(features: [Text], spared: Text) -> [Text] {
  features.filter(feature => feature != spared)
}

pub spec fn is_unavoidable(edition: Edition, store: Store, topic: Topic) -> Bool {
  edition.without(edition.features).discloses(store, topic)
}
