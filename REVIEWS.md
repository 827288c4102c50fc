# Reviews

## 2027-01-08, at a6e90b3
No wrong order, wrong report, lost item, panic or slow feed was found. There's one small bug, which shows at compile time.

### Bug: an item that holds a `must finish` value is refused
**Input.** A program that adds the package, and whose listings each have a hold on their stock:

```stet
import feeds/spread

unique type Hold { id: Int } must finish
type Listing { seller: Int, hold: Hold }

pub fn arrange(edit feed: [Listing]) {
  _ = spread.by_seller(edit feed, 2, listing => listing.seller)
}

fn main() {}
```

**Right answer.** It compiles. NOTES.md says "An item may hold anything", and README.md says that items are swapped and never copied. `feed.sort_by` accepts the same listings.

**What happened.** `stet check` fails at the call, with `unmet-trait`. `top_by_seller` refuses a `must finish` item too. Without `must finish`, it compiles.

### For the owner to decide
README.md describes each of these, and a shopper could notice them. A letter is an item's seller.
1. **A bulk seller can still take first place in `by_seller`,** if that's the only way to meet the distance. `abcdzzz` at 3 becomes `zabzcdz`. `abzzz` becomes `zazbz` at 2, but `azbzz` at 3. The last ticket says that the best item keeps first place, and SPEC.md says that the spacing is met whenever it can be. These feeds can't have both. It's the open question in NOTES.md.
2. **`top_by_seller` can give up first place and still miss the depth.** `abzzzzz` at distance 3 and depth 5 becomes `zabzzzz`, for a spaced top of 4 in place of 3.
3. **At an achieved distance of 1, the other sellers aren't spread among themselves.** `aabbzzzzzzz` at 3 becomes `azazbzbzzzz`, with `a` and `b` each 2 apart, though `azbzazbzzzz` would have them 4 apart. The ticket asks for this order.

### What was tried
All of it ran from separate programs that add the package.
- **Orders and reports.** Both calls matched a new exhaustive search, written from README.md, on 20,000 random feeds of up to about 45 items. They had many ties, and distances and depths up to the largest Int.
- **Types that the proofs don't cover.** 17 kinds of seller got the same answers as Int, on 5,000 feeds of up to 6,000 items. They included `()`, Bool, i128, optionals, variants, padded records, arrays, lists and empty text. A `seller_of` that sleeps or edits a Map worked too, as did items that hold a borrow or a NaN.
- **Time.** 20 shapes of feed, at 10 distances and with both calls, took at most 2.1 s for 8 million items.
- **Size.** Feeds of 2,147,483,392 and 2,147,483,393 items, on either side of the small-distance method's limit, and one of 2.6 billion took 1.5 to 4 minutes a run. Their spacing and each seller's count were right. 2^32 - 1 items wasn't tried, for lack of memory.
- **Memory.** With few sellers, `top_by_seller` took 13 bytes an item at a distance beyond the feed's length. Feeds that change method at a small distance took 12 to 18. README.md gave only 4 to 6, and now gives these too.
- **README.md's advice to importers** holds: the counts that `stet add` prints, `claim never panics` with a variant as the seller (3 minutes), and both `must` lines.
