// Tests of the two public calls. The shared helpers come first. Of each pair, `spread_` is for
// by_seller and `top_` is for top_by_seller.

import random
import ./src/models/model
import ./src/models/top_model

// Each letter is an item, and is also its seller.
fn spread_letters(feed: Str, distance: Distance) -> (Text, Report) {
  var letters = copy feed.bytes
  report = by_seller(edit letters, distance, letter => letter)
  (letters.utf8_lossy(), report)
}

fn top_letters(feed: Str, distance: Distance, depth: Depth) -> (Text, TopReport) {
  var letters = copy feed.bytes
  report = top_by_seller(edit letters, distance, depth, letter => letter)
  (letters.utf8_lossy(), report)
}

// Returns the ranks in their new order.
fn spread_ranks(sellers: [Int], distance: Distance) -> (List<Int>, Report) {
  var order = List.filled_by(sellers.size, rank => rank)
  report = by_seller(edit order, distance, rank => sellers[rank])
  (order, report)
}

fn top_ranks(sellers: [Int], distance: Distance, depth: Depth) -> (List<Int>, TopReport) {
  var order = List.filled_by(sellers.size, rank => rank)
  report = top_by_seller(edit order, distance, depth, rank => sellers[rank])
  (order, report)
}

// `moves` has a Movement's fields in order.
fn spread_report(spacing: Spacing, moves: (Int, Int, Int, Int)) -> Report {
  (items_moved, total_distance, furthest_up, furthest_down) = moves
  movement = Movement { items_moved, total_distance, furthest_up, furthest_down }
  Report { spacing, movement }
}

fn top_report(spacing: Spacing, spaced_top: Size, moves: (Int, Int, Int, Int)) -> TopReport {
  TopReport { spacing, movement: spread_report(spacing, moves).movement, spaced_top }
}

fn short(wanted: Distance, achieved: Distance, position: Size, count: Size) -> Spacing {
  :short(Shortfall { wanted, achieved, crowded_position: position, crowded_count: count })
}

// Each seller's items start out together, and then some are scattered. Many sellers tie for the
// most items, which is the hard case.
fn clumped_feed(edit rng: random.Rng, max_sellers: Int) -> List<Int> {
  var sellers = List<Int>()
  most = 1 + rng.below(30)
  for seller in 0..=rng.below(1 + rng.below(max_sellers)) {
    sellers.grow_by(if rng.chance(0.2) { most } else { 1 + rng.below(most) }, seller)
  }

  for _ in 0..rng.below(sellers.size) {
    sellers.swap(rng.below(sellers.size), rng.below(sellers.size))
  }

  sellers
}

// Examples of by_seller

fn letters_after(feed: Str, distance: Distance) -> Text { spread_letters(feed, distance).0 }

test letters_after {
  "", 3          => ""
  "a", 3         => "a"
  "aabb", 1      => "aabb"
  "aabb", 2      => "abab"
  "abcabc", 3    => "abcabc"
  "aabcde", 3    => "abcade"
  "bcdeaaa", 2   => "bcadaea"
  "cdeaabb", 4   => "cabdeab"
  "abcdefzzz", 3 => "abzcdzefz"
  "abcdefzzz", 4 => "zabczdefz"
  "aabbcc", 4    => "abcabc"
  "aaaaabc", 3   => "abacaaa"
  "bbaaaa", 2    => "babaaa"
  "aaaab", 1     => "aaaab"
  "aaa", 2       => "aaa"
}

test "a shortfall gives the distance achieved, and points at the crowded seller" {
  var letters = copy "bcdeaaa".bytes
  expect by_seller(edit letters, 5, letter => letter) == Report {
    spacing: :short(Shortfall { wanted: 5, achieved: 2, crowded_position: 2, crowded_count: 3 }),
    movement: Movement { items_moved: 4, total_distance: 6, furthest_up: 2, furthest_down: 2 },
  }

  expect letters.utf8_lossy() == "bcadaea"
}

test "a bulk seller alternates from the second position, unless the best item is its own" {
  wanted = each(3, 17)
  expect spread_letters("abzzzzz", wanted)
    == ("azbzzzz", spread_report(short(wanted, 1, 1, 5), (2, 2, 1, 1)))
  expect spread_letters("zabzzzz", wanted)
    == ("zazbzzz", spread_report(short(wanted, 1, 0, 5), (2, 2, 1, 1)))
}

test "at an achieved distance of 1, the other sellers aren't spread among themselves" {
  expect spread_letters("aabbzzzzzzz", 3)
    == ("azazbzbzzzz", spread_report(short(3, 1, 1, 7), (6, 12, 3, 3)))
}

test "a feed that falls short keeps its best item first, even at a narrower distance" {
  wanted = each(5, 17)
  expect spread_letters("abcdefzzz", wanted)
    == ("abzcdzefz", spread_report(short(wanted, 3, 2, 3), (6, 12, 4, 2)))
  expect spread_letters("abyyzz", wanted)
    == ("ayzbyz", spread_report(short(wanted, 3, 1, 2), (4, 6, 2, 2)))
  expect spread_letters("abzzz", wanted - 2)
    == ("azbzz", spread_report(short(wanted - 2, 1, 1, 3), (2, 2, 1, 1)))
}

test "first place costs no distance if there's room, or a most crowded seller has the best item" {
  expect spread_letters("aabc", 3) == ("abca", spread_report(:met, (3, 4, 1, 2)))
  expect spread_letters("abcdezzz", 4)
    == ("azbczdez", spread_report(short(4, 3, 1, 3), (6, 12, 4, 2)))
  expect spread_letters("yyabzz", each(5, 17)).0 == "yzabyz"
  expect spread_letters("", 3) == ("", spread_report(:met, (0, 0, 0, 0)))
}

// Meeting the spacing outranks first place.
test "the best item gives up first place if that's the only way to meet the wanted distance" {
  expect spread_letters("abcdzzz", 3) == ("zabzcdz", spread_report(:met, (6, 12, 4, 2)))
  expect spread_letters("abzzz", 2) == ("zazbz", spread_report(:met, (4, 6, 2, 2)))
  expect spread_letters("abcdefghijklmnopzz", 17)
    == ("zabcdefghijklmnopz", spread_report(:met, (17, 32, 16, 1)))
}

test "the narrow path's last distance and the wide path's first give the same order" {
  expect spread_letters("aabcdefghijklmnop", 16)
    == ("abcdefghijklmnopa", spread_report(:met, (16, 30, 1, 15)))
  expect spread_letters("aabcdefghijklmnop", 17)
    == ("abcdefghijklmnopa", spread_report(short(17, 16, 0, 2), (16, 30, 1, 15)))
}

test "part of a list can be spread by itself" {
  var sellers = [1, 1, 1, 1, 2, 2, 2]
  _ = by_seller(edit sellers[2..6], 2, seller => seller)
  expect sellers == [1, 1, 1, 2, 1, 2, 2]
}

// Examples of top_by_seller

test "a feed that can meet the distance does, whatever the depth" {
  expect top_letters("abcdzzz", 3, each(0..=8)) == ("zabzcdz", top_report(:met, 7, (6, 12, 4, 2)))
  expect top_letters("", 3, 5) == ("", top_report(:met, 0, (0, 0, 0, 0)))
}

test "a crowded seller is promoted only as far as the depth needs" {
  expect top_letters("abcdzzzz", 3, each(0, 5))
    == ("abcdzzzz", top_report(short(3, 1, 4, 4), 5, (0, 0, 0, 0)))
  expect top_letters("abcdzzzz", 3, 6)
    == ("abzcdzzz", top_report(short(3, 1, 2, 4), 6, (3, 4, 2, 1)))
  expect top_letters("abcdzzzz", 3, each(7, 100, Int.max_value()))
    == ("zabzcdzz", top_report(short(3, 1, 0, 4), 7, (6, 12, 4, 2)))
}

test "the best item may give up first place for a top that still misses the depth" {
  expect top_letters("abzzzzz", 3, 5) == ("zabzzzz", top_report(short(3, 1, 0, 5), 4, (3, 4, 2, 1)))
  expect top_letters("zabzzzz", 3, 5) == ("zabzzzz", top_report(short(3, 1, 0, 5), 4, (0, 0, 0, 0)))
}

test "the spacing goes on past the depth while some item is allowed" {
  expect top_letters("aabbccddeeffzzzzzzzzzz", 4, 8)
    == ("abcdabcdefzefzzzzzzzzz", top_report(short(4, 1, 10, 10), 11, (10, 18, 3, 3)))
}

test "once no item is allowed, the remaining sellers take turns" {
  expect top_letters("abyyyzzz", 4, 0)
    == ("abyzyzyz", top_report(short(4, 2, 2, 3), 4, (4, 6, 2, 2)))
  expect top_letters("abyyyzzz", 4, 6)
    == ("yzabyzyz", top_report(short(4, 2, 0, 3), 6, (7, 14, 4, 2)))
  expect top_letters("aaaabbbcc", 20, 5)
    == ("abcabcaba", top_report(short(20, 2, 0, 4), 3, (8, 24, 5, 5)))
}

test "spacing the top may leave neighbors at the bottom of a feed that had none" {
  expect top_letters("azbzczdz", 3, 0)
    == ("azbczdzz", top_report(short(3, 1, 1, 4), 6, (4, 4, 1, 1)))
  expect spread_letters("azbzczdz", 3)
    == ("azbzczdz", spread_report(short(3, 2, 1, 4), (0, 0, 0, 0)))
}

test "the report on part of a list counts from the start of that part" {
  var letters = copy "xxabcdzzzzzz".bytes
  expect top_by_seller(edit letters[2..10], 3, 6, letter => letter)
    == top_report(short(3, 1, 2, 4), 6, (3, 4, 2, 1))
  expect letters.utf8_lossy() == "xxabzcdzzzzz"
}

// Kinds of item and seller

fn ask(letters: Str, rank: Int, edit asked: List<Int>) -> u8 {
  asked.push(rank)
  letters.bytes[rank]
}

test "either call asks each item for its seller once, in ranked order" {
  letters = each("abcabc", "bcdefghaaa", "aaaaab").repeat(each(1, 100))
  distance = each(1, 3, 8, 40)
  var order = List.filled_by(letters.size, rank => rank), asked = List<Int>()
  if each(none, 0, 50) is some(depth) {
    _ = top_by_seller(edit order, distance, depth, rank => ask(letters, rank, edit asked))
  } else {
    _ = by_seller(edit order, distance, rank => ask(letters, rank, edit asked))
  }

  expect asked == order.sorted()
}

unique type Listing { shop: Text, id: Int }

test "items needn't be copyable, and a seller can be borrowed text" {
  var feed = List<Listing>()
  for id, shop in ["ann", "ann", "bo"] { feed.push(Listing { shop, id }) }
  expect by_seller(edit feed, 2, listing => listing.shop[..]).spacing == :met
  expect feed.map(listing => listing.id) == [0, 2, 1]
}

test "empty text is a seller like any other, and capitals matter" {
  var sellers: List<Text> = ["", "", "ann", "Ann"]
  expect by_seller(edit sellers, 3, seller => seller[..]) == spread_report(:met, (3, 4, 1, 2))
  expect sellers == ["", "ann", "Ann", ""]
}

type Shop = house | brand(Int) | person(Text)

fn shop_numbered(number: Int) -> Shop {
  if number == 0 { :house } else if number % 2 == 0 { :brand(number) } else { :person("{number}") }
}

fn expect_same_for_sellers<K: Key + Copy>(sellers: [Int], distance: Distance, named: fn(Int) -> K) {
  var order = List.filled_by(sellers.size, rank => rank)
  report = by_seller(edit order, distance, rank => named(sellers[rank]))
  expect (order, report) == spread_ranks(sellers, distance)

  order.sort()
  top = top_by_seller(edit order, distance, 800, rank => named(sellers[rank]))
  expect (order, top) == top_ranks(sellers, distance, 800)
}

test "the order doesn't depend on the sellers' type" {
  // At a distance of 16, this feed's promotions go over their budget.
  var rng = random.new(1)
  sellers = List.filled_by(2000, rank => if rank < 600 { 15 + rank } else { rng.below(15) })
  distance = each(2, 8, 16, 17, 40)
  expect_same_for_sellers(sellers, distance, shop_numbered)
  expect_same_for_sellers(sellers, distance, number => u32.of(number - 1))
  expect_same_for_sellers(sellers, distance, number => ("{number / 3}", number % 3))
}

unique type Hold { id: Int } must finish
type Holder<T: Any> { seller: Int, held: T }

fn holding<T: Any>(sellers: [Int], for_rank: fn(Int) -> T) -> List<Holder<T>> {
  var feed = List<Holder<T>>()
  for rank, seller in sellers { feed.push(Holder { seller, held: for_rank(rank) }) }
  feed
}

fn into_ranks<T: Any>(take feed: List<Holder<T>>, into_rank: fn(take T) -> Int) -> List<Int> {
  var ranks = List<Int>()
  for item in take feed { ranks.push(into_rank(take item.held)) }
  ranks
}

// Each hold's id is its item's rank.
fn with_holds(letters: Str) -> List<Holder<Hold>> {
  holding(letters.bytes.map(Int), id => Hold { id })
}

fn finish(take hold: Hold) -> Int {
  Hold { id } = take hold
  id
}

fn finish_all(take feed: List<Holder<Hold>>) -> List<Int> { into_ranks(feed, finish) }

test "an item may hold a value that must be finished" {
  var feed = with_holds("aabc")
  expect by_seller(edit feed, 3, item => item.seller) == spread_report(:met, (3, 4, 1, 2))
  expect finish_all(feed) == [0, 2, 3, 1]

  feed = with_holds("abcdefzzz")
  expect by_seller(edit feed, 17, item => item.seller)
    == spread_report(short(17, 3, 2, 3), (6, 12, 4, 2))
  expect finish_all(feed) == [0, 1, 6, 2, 3, 7, 4, 5, 8]

  feed = with_holds("abcdzzzz")
  expect top_by_seller(edit feed, 3, 6, item => item.seller)
    == top_report(short(3, 1, 2, 4), 6, (3, 4, 2, 1))
  expect finish_all(feed) == [0, 1, 4, 2, 3, 5, 6, 7]
}

// With `T: Any`, this only compiles if both calls accept an item whatever it holds, and so if
// neither can copy or drop one.
fn expect_same_for_items<T: Any>(
  sellers: [Int],
  distance: Distance,
  depth: Depth,
  for_rank: fn(Int) -> T,
  into_rank: fn(take T) -> Int,
) {
  var feed = holding(sellers, for_rank)
  report = by_seller(edit feed, distance, item => item.seller)
  expect (into_ranks(feed, into_rank), report) == spread_ranks(sellers, distance)

  feed = holding(sellers, for_rank)
  top = top_by_seller(edit feed, distance, depth, item => item.seller)
  expect (into_ranks(feed, into_rank), top) == top_ranks(sellers, distance, depth)
}

test "the order and the report don't depend on what the items hold" (seed: u32) {
  var rng = random.new(seed)
  sellers = clumped_feed(edit rng, 100)
  depth = rng.below(sellers.size + 2)
  for distance in [1, 2 + rng.below(7), 9 + rng.below(8), 17 + rng.below(30)] {
    expect_same_for_items(sellers, distance, depth, id => Hold { id }, finish)
  }
}

// by_seller against the rules and the model

fn Report.distance_kept(self, wanted: Int) -> Int {
  if @spacing is :short(shortfall) { shortfall.achieved } else { wanted }
}

fn widest_reported(sellers: [Int]) -> Int {
  (_, report) = spread_ranks(sellers, sellers.size)
  report.distance_kept(sellers.size)
}

fn expect_true_report(sellers: [Int], distance: Distance, order: [Int], report: Report) {
  ranks = List.filled_by(sellers.size, rank => rank)
  expect order.sorted() == ranks

  var last_seen = Map<Int, Int>(), closest: Int = distance
  for position, rank in order {
    before = last_seen.put(sellers[rank], position) else continue
    expect order[before] < rank
    closest = min(closest, position - before)
  }

  match report.spacing {
    :met => expect closest == distance
    :short(shortfall) => {
      expect shortfall.wanted == distance and shortfall.achieved == closest and closest < distance
      groups = sellers.group_by(seller => seller)
      expect groups.map((_, group) => group.size).max() == shortfall.crowded_count

      // Of several such sellers, the one with the best item is named.
      first = sellers.find_where(seller => groups[seller].size == shortfall.crowded_count)
      expect first == order[shortfall.crowded_position]
    }
  }

  drops = ranks.map(position => position - order[position])
  expect report.movement == Movement {
    items_moved: drops.count(drop => drop != 0),
    total_distance: drops.sum(drop => drop.abs()),
    furthest_up: -(drops.min() else 0),
    furthest_down: drops.max() else 0,
  }
}

// The rules of NOTES.md that can be checked without a search.
fn expect_rules(sellers: [Int], distance: Distance) {
  (order, report) = spread_ranks(sellers, distance)
  expect_true_report(sellers, distance, order, report)
  expect report.spacing is :met or order[0] == 0

  // Spreading it again changes nothing.
  expect spread_ranks(order.map(rank => sellers[rank]), distance).0 == order.sorted()
}

test "the crowded seller's first item is named, even if it's not at the top" {
  // Distances of 2 and 16 take one path, and 17 the other.
  expect_rules("abcdeddeefgde".bytes.map(Int), each(5, 16, 17))
  expect_rules("abbbbbcb".bytes.map(Int), each(2, 16, 17))
}

test "a distance may be any size" {
  expect_rules(each("", "a", "abc", "aabbc").bytes.map(letter => Int(letter)), Int.max_value())
}

test "every small feed keeps the rules, in the best order at the widest distance" {
  for feed in model.all_feeds(each(0..=7)) {
    // The last distance takes the other path.
    for distance in List.filled_by(feed.size + 1, less => less + 1) + [17] {
      sellers = feed.map(seller => Int(seller))
      expect_rules(sellers, distance)
      (order, report) = spread_ranks(sellers, distance)
      expect (order, report.distance_kept(distance)) == model.spread(feed, distance)
    }
  }
}

test "longer feeds get the plain model's order" (seed: u32) {
  set_time_limit(120s)
  var rng = random.new(seed)
  sellers = clumped_feed(edit rng, 30)
  feed = sellers.map(seller => u8(seller))
  widest = widest_reported(sellers)
  if widest < sellers.size and model.plain_order(feed, widest + 1) is some(order) {
    // One wider is possible, but only without the best item first.
    expect order[0] != 0 and order == spread_ranks(sellers, widest + 1).0
    expect model.plain_order(feed, widest + 2) is none
  }

  for distance in [1 + rng.below(widest), widest] {
    expect model.plain_order(feed, distance) == spread_ranks(sellers, distance).0
  }
}

test "long feeds keep the rules, at and around the widest distance" (seed: u32) {
  var rng = random.new(seed)
  sellers = clumped_feed(edit rng, 100)
  widest = widest_reported(sellers)
  for distance in [1 + rng.below(widest), widest, widest + 1, widest + 2] {
    expect_rules(sellers, distance)
  }
}

// top_by_seller against the rules and its model

// Checks what doesn't need a search, and returns the order.
fn checked_top_order(sellers: [Int], distance: Distance, depth: Depth) -> List<Int> {
  (order, top) = top_ranks(sellers, distance, depth)
  report = Report { spacing: top.spacing, movement: top.movement }
  expect_true_report(sellers, distance, order, report)

  feed = order.map(rank => sellers[rank])
  too_close = List.filled_by(feed.size, at => feed[..at].last_items(distance - 1).has(feed[at]))
  expect top.spaced_top == (too_close.find(true) else feed.size)

  whole = spread_ranks(sellers, distance)
  if whole.1.spacing is :met { expect (order, report) == whole }
  order
}

test "every small feed gets the best spaced top, at every distance and depth" {
  set_time_limit(120s)
  (size, distance) = (each(0..=7), each(1..=8))
  for feed in model.all_feeds(size) {
    for depth in 0..=size + 1 {
      expect checked_top_order(feed.map(Int), distance, depth)
        == top_model.best_order(feed, distance, depth)
    }
  }
}

test "longer feeds get the plain model's spaced top" (seed: u32) {
  set_time_limit(120s)
  var rng = random.new(seed), feed = List<u8>()

  // The large sellers start out at the bottom, and are too few to fill a round.
  distance = 2 + rng.below(20)
  for _ in 0..rng.below(40) { feed.push(u8(distance + rng.below(30))) }
  large_sellers = 1 + rng.below(distance - 1)
  for _ in 0..rng.below(80) { feed.push(u8(rng.below(1 + rng.below(large_sellers)))) }
  for _ in 0..rng.below(1 + feed.size / 4) { feed.swap(rng.below(feed.size), rng.below(feed.size)) }

  for depth in [rng.below(1 + feed.size), feed.size] {
    expect checked_top_order(feed.map(Int), distance, depth)
      == top_model.plain_order(feed, distance, depth)
  }
}

test "a distance and a depth may both be any size" {
  // The last feed came from the test generator, and its characters mean nothing. It has too many
  // sellers for the brute-force search, which is why this uses the plain model.
  feed = each("", "a", "aa", "abc", "aabbc", "\"2147483647aa").bytes
  (distance, depth) = (Int.max_value(), each(0, Int.max_value()))
  expect checked_top_order(feed.map(Int), distance, depth)
    == top_model.plain_order(feed, distance, depth)
}

test "a bulk seller at the bottom doesn't disturb the top" {
  var rng = random.new(1)
  (others, bulk_seller) = (each(8200, 4000), -1)
  sellers = List.filled_by(10_000, rank => if rank < others { rng.below(20) } else { bulk_seller })
  expect checked_top_order(sellers, 6, 100)[..100] == spread_ranks(sellers[..others], 6).0[..100]
}
