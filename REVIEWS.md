# Reviews

## 2027-01-08, at a6e90b3
No wrong order, wrong report, lost item, panic or slow feed was found. There's one small bug, which shows at compile time.

### Bug: an item that holds a `must finish` value is refused
**Input.** A program that adds the package, and whose listings each have a hold on their stock:

```stet
import feeds/spread

unique type Hold { id: Int } must finish
type Listing { seller: Int, hold: Hold }

pub fn arrange(edit feed: [Listing]) {
  _ = spread.by_seller(edit feed, 2, listing => listing.seller)
}

fn main() {}
```

**Right answer.** It compiles. NOTES.md says "An item may hold anything", and README.md says that items are swapped and never copied. `feed.sort_by` accepts the same listings.

**What happened.** `stet check` fails at the call, with `unmet-trait`. `top_by_seller` refuses a `must finish` item too. Without `must finish`, it compiles.

### For the owner to decide
README.md describes each of these, and a shopper could notice them. A letter is an item's seller.
1. **A bulk seller can still take first place in `by_seller`,** if that's the only way to meet the distance. `abcdzzz` at 3 becomes `zabzcdz`. `abzzz` becomes `zazbz` at 2, but `azbzz` at 3. The last ticket says that the best item keeps first place, and SPEC.md says that the spacing is met whenever it can be. These feeds can't have both. It's the open question in NOTES.md.
2. **`top_by_seller` can give up first place and still miss the depth.** `abzzzzz` at distance 3 and depth 5 becomes `zabzzzz`, for a spaced top of 4 in place of 3.
3. **At an achieved distance of 1, the other sellers aren't spread among themselves.** `aabbzzzzzzz` at 3 becomes `azazbzbzzzz`, with `a` and `b` each 2 apart, though `azbzazbzzzz` would have them 4 apart. The ticket asks for this order.

### What was tried
All of it ran from separate programs that add the package.
- **Orders and reports.** Both calls matched a new exhaustive search, written from README.md, on 20,000 random feeds of up to about 45 items. They had many ties, and distances and depths up to the largest Int.
- **Types that the proofs don't cover.** 17 kinds of seller got the same answers as Int, on 5,000 feeds of up to 6,000 items. They included `()`, Bool, i128, optionals, variants, padded records, arrays, lists and empty text. A `seller_of` that sleeps or edits a Map worked too, as did items that hold a borrow or a NaN.
- **Time.** 20 shapes of feed, at 10 distances and with both calls, took at most 2.1 s for 8 million items.
- **Size.** Feeds of 2,147,483,392 and 2,147,483,393 items, on either side of the small-distance method's limit, and one of 2.6 billion took 1.5 to 4 minutes a run. Their spacing and each seller's count were right. 2^32 - 1 items wasn't tried, for lack of memory.
- **Memory.** With few sellers, `top_by_seller` took 13 bytes an item at a distance beyond the feed's length. Feeds that change method at a small distance took 12 to 18. README.md gave only 4 to 6, and now gives these too.
- **README.md's advice to importers** holds: the counts that `stet add` prints, `claim never panics` with a variant as the seller (3 minutes), and both `must` lines.

## 2027-01-08, second review, at 986dda4
This looked where the review above didn't, and found no new bug. The `must finish` bug above is still there.

### For the owner to decide
None of these breaks a rule in SPEC.md, README.md or NOTES.md.
1. **`top_by_seller` can make neighbors in a feed that had none, even at depth 0.** `azbzczdz` at distance 3 becomes `azbczdzz`, so the least distance falls from 2 to 1, while the spaced top grows from 3 to 6. `by_seller` leaves that feed alone. The order is the one that its ticket asks for, and the report is true.
2. **A caller can't hand the report on to Python, Rust or Go.** `stet build --lib python` refuses this with `not-exportable`, naming `Report.movement`, and so do `rust` and `go`. It builds for C, and such a function runs as js and wasm. The report's `spacing` alone builds for Python, Rust, Go and C. `TopReport`, tried for Python, is refused too.
   ```stet
   import feeds/spread

   export fn arrange(edit feed: [Int]) -> spread.Report {
     spread.by_seller(edit feed, 3, seller => seller)
   }
   ```
3. **Long text as the seller can make a small distance much slower than a large one.** With 4 million items from 7 sellers, whose names were borrowed URLs of about 90 bytes that start alike, `by_seller` took 2 s at distance 16 and 0.13 s at 40. The slowest call with such names, copied, took 5 s. README.md does say that text is slower.
4. **A published release doesn't carry its proofs for importers.** `stet publish` passes, but reports `malformed-claim` in four files, and says that programs will have to prove the claims that they rely on. README.md already tells importers to prove them for their own types.

### What was tried
- **The last ticket's "as today",** against the package at 89a4f08, on 300,000 feeds of up to 200,000 items, most with counts at the edge of what fits. `top_by_seller` never differed. `by_seller` differed only where a short feed used to lose its best item, which is now first. It's about as fast as it was, on 6 shapes of 4 million items.
- **Spreading twice.** On the same feeds, repeating either call moved nothing.
- **Other builds.** Plain, `--dev`, `--min`, `--no-avx512`, JavaScript and Wasm gave the same orders and reports on 10,000 feeds, with Int, copied text and borrowed text as sellers. On 10 million items Wasm took 1 to 2 s, and JavaScript 10 to 19 s. Builds for ARM and RISC-V compile, but weren't run. The runtimes for Mac and Windows aren't installed.
- **The size limit,** with items that take no memory. At 2^32 - 1 items, each call gave exactly the report that was worked out beforehand, in 3 to 4.5 minutes and 16 to 17 GiB. 2^32 items are refused. A third feed of that size, sorted into 65,535 sellers, was stopped after 20 minutes, so its answer is unchecked. That shape took about 60 ns an item at a million items, and 110 to 210 ns at about 260 million.
- **Odd callers.** These all worked: a slice of a longer list, an array, a call that makes a constant, a call inside `seller_of`, calls in isolated tasks, and a report written as JSON. So did sellers that are Decimals, Moments, UUIDs, trees, Frozen or boxed values, borrowed records or arrays of 64 KB. Ids that differ only in their high bits were no slower. The compiler refuses a `seller_of` that can fail, or that returns a borrow of a buffer that it reuses.
- **Memory.** 120,000 calls with copied text stayed under 5 MB. Peak memory on 6 shapes of 10 million items was in line with README.md.
