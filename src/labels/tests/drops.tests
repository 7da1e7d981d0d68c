// What `drops` says to remove to drop a disclosure, or to end its link.
import privacy { Send }
import server/scenarios { CommandResult }
import ../main { on_machine }
import ./inputs { Inputs, example, tracking }
import /src/samples

fn advice_on_taps(given: Inputs) -> List<Text> {
  given.printed("drops").under("Product Interaction for Analytics").lines
}

test "drops says what to remove for each disclosure" with scenarios {
  on_machine(() => {
    expect example(samples.pharmacy()).run("drops") == CommandResult {
      stdout: """
        Apteka Pod Lipą (App Store)
          Email Address for App Functionality
            to drop it, remove accounts
          User ID for App Functionality
            to drop it, remove accounts
          Purchase History for Analytics
            to drop it, remove shop and delivery together
          Purchase History for App Functionality
            to drop it, remove shop and delivery together
            to unlink it, remove accounts
          Product Interaction for Analytics
            it stays even with no features
            to drop it, remove service metrics
            to unlink it, remove accounts
          Crash Data for App Functionality
            it stays even with no features

        """,
    }
  })
}

test "drops offers every feature that's enough by itself" with scenarios {
  on_machine(() => {
    var given = example(samples.brand(["accounts", "shop", "ads"], ["metrics", "ad_network"]))

    // Taps are now linked only if the account's id gets to them through the basket.
    given.app.modules["login"].sends[1] = Send { data: ["account_id"], to: "basket" }
    given.app.modules["basket"].sends[1] = Send { data: ["account_id", "orders"], to: "events" }
    expect advice_on_taps(given) == [
      "it stays even with no features",
      "to drop it, remove service metrics",
      "to unlink it, remove accounts or shop",
    ]
    drops = given.printed("drops")
    expect drops.under("Advertising Data for Third-Party Advertising").lines
      == ["to drop it, remove shop or ads"]
    expect drops.headings().last_items(3) == [
      "Product Interaction for Analytics",
      "Advertising Data for Third-Party Advertising",
      "Crash Data for App Functionality",
    ]
  })
}

test "drops names each service that the data has to pass, once, in the brand's order"
    with scenarios {
  on_machine(() => {
    var given = example(samples.pharmacy())
    given.app.modules["events"].sends[0].to = "maps"
    given.app.modules["maps"].sends.push(Send { data: ["taps"], to: "metrics" })
    expect advice_on_taps(given.with_services(["metrics", "ad_network", "maps", "metrics"])) == [
      "it stays even with no features",
      "to drop it, remove service metrics or service maps",
      "to unlink it, remove accounts",
    ]

    // The pharmacy's basket is now a way around maps.
    given.app.modules["basket"].collects.push("taps")
    given.app.modules["basket"].sends.push(Send { data: ["taps"], to: "metrics" })
    expect advice_on_taps(given.with_services(["maps", "metrics"])) == [
      "it stays even with no features",
      "to drop it, remove service metrics",
      "to unlink it, remove accounts",
    ]
  })
}

test "drops names no service that would stay on" with scenarios {
  on_machine(() => {
    var brought = example(samples.pharmacy()), always_on = example(samples.pharmacy())
    brought.app.features["coupons"].push("metrics")
    always_on.app.modules["metrics"].always_on = true
    for given in [brought, always_on] {
      expect advice_on_taps(given)
        == ["it stays even with no features", "to unlink it, remove accounts"]
    }
  })
}

test "if two features each link the data, neither is named to unlink it or to stop tracking"
    with scenarios {
  on_machine(() => {
    var given = tracking().with_features(["accounts", "social", "finder"])
    given.app.modules["sso"] = given.app.modules["login"]
    given.app.features["social"] = ["sso"]
    expect given.printed("drops").lines == [
      "Location for Ads",
      "  to drop it, remove finder",
      "  to stop sharing, remove finder or service network",
      "  to stop tracking, remove finder or service network",
      "Location for Functionality",
      "  to drop it, remove finder",
    ]
  })
}

test "if several sets of features would do, the brand's order decides which is named"
    with scenarios {
  on_machine(() => {
    showing: List<Text> = ["ads", "video_ads"]
    supplying: List<Text> = ["shop", "store_finder", "delivery"]
    topic: Text = "Advertising Data for Third-Party Advertising"
    var given = example(samples.brand(showing + supplying, ["ad_network"]))
    given.app.features["video_ads"] = ["banners"]
    expect given.printed("drops").under(topic).lines
      == ["to drop it, remove shop and store_finder and delivery together"]
    expect given.with_features(supplying + showing).printed("drops").under(topic).lines
      == ["to drop it, remove ads and video_ads together"]
  })
}
