# Reviews

## 2027-01-08, at 4f48e10

**No bug found.** All of this was tried against the built server, on Postgres.

- 392 random small routes, with 30 changes each: starts, corrections, inspections, voids and
  redrawings. After each, the order's pieces and its estimate agreed with a separate model in exact
  fractions, including the blanks, chances, visits and reasons for withholding. The shortfalls, in
  pages of 7 and of 100, were just the 302 orders whose own estimates called for it.
- Odd numbers, repeated and unknown fields, bad cursors, names in Urdu and emoji, and a yield too
  small for a float.
- A stranger, an inspector's correction, a replaced token on two copies, and reused keys.
- Up to 50 inspectors at once on two copies, 16 copies of one keyed request, and killing the server
  during 800 keyed inspections. Each counted once. Postgres refused piles that were changed by hand.
- Size. An order's estimate on 100 steps with every arrow in use took 0.8 s, and `GET /benches` took
  9.5 s for 300 routes of 100 steps. Slow pages of shortfalls ended after 15 s with a `next`, and
  the last page was reached. README.md's figure for 1,000 orders wasn't measured again.

### For the owner to decide

None of these breaks a written rule, but each could hurt. The worst is first. "Scissors" is
README.md's route.

1. **One piece can make an order look certain.** Draw one step with arrows to `finished` and
   `scrap` and no stated rates, and record one piece as finished. An estimate for 675 at a confidence
   of 0.9999 then says 675 blanks, with a chance of 1. Should a step with no stated rates need more
   history before it gives a chance?
2. **A slip in a redrawing loses a step's history for good, with no warning.** On scissors, grind
   sends 500 to harden and 500 to scrap, so 675 need 1,620 blanks. Redraw without grind's arrow to
   scrap, and put it back at once. Both get a 200, and 675 now need 820 blanks, though the
   inspection is still listed. Should the reply name the steps that lose their history, or ask first?
3. **A correction can remove pieces that are known to exist, and leaves no record.** On scissors, 820
   go through grind and harden, and polish finishes 600 and returns 220 to grind. Correcting the
   count to 600 gets a 200, and the 220 are gone, though grind inspected 820. Nothing shows the
   earlier count or who changed it. Should pieces that came back for rework be safe from it?
4. **A mistyped quantity can't be corrected, and an order can't be cancelled.** Take a scissors order
   for 6,750 in place of 675, and start 820. It asks for 7,380 more blanks, so it stays in the
   shortfalls until they're started, and its reference stays taken.
5. **A misspelt name in a query is ignored.** On scissors, `?quantity=675&confidnce=0.95` gets a 200
   with 820 blanks and a chance of 0.5221, where 842 are needed. In a body, an unknown name gets a 400.
6. **A count can't be lowered once a new first step is drawn ahead of the blanks.** Start 8,200 on
   scissors, draw `trim` before grind, and correct to 820: it's a 409 `too_few`, though all 8,200 are
   untouched at grind. This is NOTES.md's open question. Its other case, blanks that were written
   off as scrap, is mended by voiding first, as README.md says.

## 2027-01-08, at 132207c

**No bug found.** This looked where the review above didn't, against the built server on Postgres.

- An upgrade from the first build (3b00400), on a database set to Karachi's time. The order, its
  history and its times were kept, a keyed retry from before counted once, and the admin's stored
  token was ended. Changing ADMIN_TOKEN ended the old one, and no other.
- 1,104 database connections cut during 3,900 keyed starts, inspections and voids. Each was retried
  after a 503 and counted once, in the pieces, the history and the inspections.
- Keys that were empty, long, shared by two people, or retried after a void or a new token.
- Step names that look like SQL or JSON, such as `NULL`, `a,b` and `{step}`, through recording,
  redrawing and voiding. Drawings of nearly 1 MiB were saved, read back and estimated.
- Taking one name several times at once. Just one request got it, though the 409 for a route may
  then lack its `name_taken` code. Every list was also paged to its end.
- An exact tie at a chance of 0.5, for quantities up to 100,000, with the pieces at several steps.
- 3,000 routes of 40 steps, with 120,000 inspections. `GET /benches` took 4 s, and the shortfalls
  9 s. Callers who hung up didn't keep their turns. With twelve such requests at once, no
  inspection took over 0.11 s. For larger sizes, see the last item below.

### For the owner to decide

None of these breaks a written rule at a workshop's likely size, but each could hurt. The worst is
first.

1. **A rare loss that you stated is forgotten at the hundredth good piece.** Draw one step with
   stated rates of 0.99 finished and 0.01 scrap. At a confidence of 0.9999, 10,000 need 10,141
   blanks. Record 100 as finished, which happens 37% of the time at those very rates. They now need
   10,000, with a chance of 1. So stating rates doesn't avoid the first item above. Should a stated
   rate above 0 keep some weight until the arrow has been used?
2. **Once a step has a long history, neither bad trays nor new stated rates move it much.** On
   scissors, grind passes 90,000 and scraps 10,000. Then its wheel wears, and it scraps 500 of 1,000.
   Redraw with grind's scrap rate as 0.5: it's a 200, but 675 at 0.95 still need 847 blanks, where
   that rate needs 1,699. Should there be a plain way to begin a step's history again, without
   changing its arrows or its name?
3. **Mending a step's spelling loses the history of the steps that send to it too.** Draw scissors
   with `hardn`. Grind sends 500 there and 500 to scrap, and those 500 go on to polish, so 675 need
   1,620 blanks. Redraw it as `harden`: it's a 200, both steps have 0 inspected, and 675 need 820.
   Should a step be able to change its name?
4. **Shutting out a manager doesn't end the tokens that they were shown.** A manager adds a second
   manager, and replaces an inspector's token. Replace the first manager's token. The second's still
   starts blanks, and the inspector's still records in her name. `GET /accounts` doesn't say who
   added an account or last replaced its token. Should it?
5. **Two spellings that look the same split a bench, and can hide the busiest.** Urdu's آ may be
   typed as one character (U+0622) or as two (U+0627 U+0653). With 600 visits to each spelling of
   آرا, and 1,000 to another bench, `GET /benches` puts the other first. Should such names match?
6. **The two long reports can run out of memory well before their 30 seconds,** which README.md
   doesn't mention. They then get a 507 that says to ask for less, and there's no way to.
   - `GET /benches` failed within 2 s for 4,500 routes that had pieces in progress, each with 40
     inspected steps and Urdu names of about 25 characters. It answered for 4,000. With names like
     `step 12`, it answered for about 5,000 and failed for about 6,000.
   - `GET /shortfalls` failed on its first page, even with `?limit=1`, so no later page could be
     reached. That took input that's allowed but far-fetched: 260 orders, each on its own route of
     25 steps, with every arrow in use and names of 100 characters, nearly all emoji. It answered
     when the names were in Urdu.

   Could the workshop ever have 4,000 routes in progress at once?
