// The package's claims only cover the calls that it accepts, so this says which it has to accept.
// The limits are written out, since the package's own would change along with a slip.

import ./spread

// A listing can't be copied or dropped, because of its hold.
pub unique type Hold { id: Int } must finish
pub data Listing { seller: Text, id: Int, hold: Hold? }

pub fn spread_any_feed(edit feed: [Listing], distance: Int) -> spread.Report {
  require feed.size < 1 << 32, distance >= 1

  claim never panics
  claim terminates

  spread.by_seller(edit feed, distance, listing => listing.seller)
}

pub fn spread_any_top(edit feed: [Listing], distance: Int, depth: Int) -> spread.TopReport {
  require feed.size < 1 << 32, distance >= 1, depth >= 0

  claim never panics
  claim terminates

  spread.top_by_seller(edit feed, distance, depth, listing => listing.seller)
}
