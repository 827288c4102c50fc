// Spreads one small feed twice: to a distance that it can meet, and to one that it can't.

import spread

data Listing { seller: Text, title: Text }

fn ranked_feed() -> List<Listing> {
  [
    Listing { seller: "ann", title: "denim jacket" },
    Listing { seller: "ann", title: "wool scarf" },
    Listing { seller: "ann", title: "rain boots" },
    Listing { seller: "bo", title: "film camera" },
    Listing { seller: "cy", title: "teapot" },
    Listing { seller: "dee", title: "desk lamp" },
    Listing { seller: "eli", title: "fern" },
    Listing { seller: "eli", title: "cactus" },
  ]
}

fn show_spread(distance: spread.Distance) {
  var feed = ranked_feed()
  report = spread.by_seller(edit feed, distance, listing => listing.seller[..])

  match report.spacing {
    :met => Console.print("Distance {distance} is met.")
    :short(shortfall) => {
      seller = feed[shortfall.crowded_position].seller
      cause = "{seller} has {shortfall.crowded_count} of {feed.size} items"
      Console.print("Distance {distance} fell to {shortfall.achieved}, since {cause}.")
    }
  }

  for listing in feed {
    Console.print("  {listing.seller.pad_end(4)} {listing.title}")
  }

  movement = report.movement
  furthest = "{movement.furthest_up} up and {movement.furthest_down} down"
  Console.print("  {movement.items_moved} items moved, by at most {furthest}.")
}

fn main() {
  show_spread(2)
  show_spread(5)
}
