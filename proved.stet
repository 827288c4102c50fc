// by_seller's claims only cover the calls that it accepts, so this says which it has to accept. The
// limits are written out, since the package's own would change along with a slip.

import ./spread

pub data Listing { seller: Text, id: Int }

pub fn spread_any_feed(edit feed: [Listing], distance: Int) -> spread.Report {
  require feed.size < 1 << 32, distance >= 1

  claim never panics
  claim terminates

  spread.by_seller(edit feed, distance, listing => listing.seller)
}
