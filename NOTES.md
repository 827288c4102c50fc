# Notes

## Rules that always hold
These are for both `by_seller` and `top_by_seller`, at every depth, unless they name one.
1. Every item appears exactly once, and none is ever copied or dropped. So an item may hold anything, such as an open file or a `must finish` value.
2. Each seller's items keep their ranked order.
3. The spacing is met whenever some order meets it, even if that costs the best item first place. Otherwise `by_seller` keeps the best item first, and no order that opens with it has a wider distance.
4. A feed that already meets the spacing is unchanged.
5. No item is passed over unless the spacing requires it, apart from `by_seller`'s alternating order and the turns that end `top_by_seller`'s.
6. If any order keeps the distance through the first `depth` positions, `top_by_seller`'s does. If none does, no order has a longer spaced top.
7. The report is true of the feed as it now stands, including how far short it fell, how far the items moved and the exact length of the spaced top.
8. A caller can pass on a whole report, including to another language, where every field is readable.
9. A call with a valid distance, depth and size finishes, and doesn't panic.
10. The work grows about linearly with the feed, at any distance and depth, however many sellers are promoted.
11. A program that adds the package doesn't have to prove its claims.
