# Notes

## Rules that must always hold
1. I'm never sent to an office with a proof that I won't have in hand that day, or that will have
   expired or be too old for that office, however closures move my dates.
2. An original that I've mailed to one office isn't used at another until it has come back. One that
   I say I've mailed is in no step of my plan until it's back or due back, whatever the catalog
   says.
3. I'm never told that there's certainly no route when the offices' open days leave one. When I'm
   given no route, I'm told which proofs are missing, and they're enough to open one.
4. I'm never sent back to a procedure with only kinds of document that I handed in when it refused
   me, unless I say that it's worth another try.
5. Only I can change my case. Only I and the caseworkers whom I've invited, and not removed, see it.
6. Only an agency's own editors change what it asks for, and its calendar.
7. I'm never told `apply_now` while something that's due today is unreported, or a document that I
   want awaits delivery.
8. I'm never sent to an office on a day that it's closed, unless that application can be made on any
   day.
9. I can still take a step on its `last_day`. That day is never before the step's `apply_on`, or
   after the day on which a later step mails one of its proofs. Each proof that the step lists is
   then unexpired and recent enough, and the office is open, unless any day will do.
10. An administrator can appoint and dismiss any member, whatever their name.

Rules 1, 2 and 8 bind plans. A resident may still record a visit that broke them, as README.md says.

## Other rules

### The catalog
- All fees are in one currency.
- Editors are trusted to say which documents their agency issues.
- Agencies and kinds of document are never removed.
- A procedure has at most 100 combinations of 10 proofs, and waits of at most 1,000 calendar days.
- A combination has each document once, and no two of a procedure's have the same documents. To ask
  for two bills, make two kinds of document.

### Calendars
- A calendar is shown as its editor sent it, with its days and spans in the same order.
- Closures only delay a plan, however long they are, unless a proof can't be had by then. Two
  offices whose open days never fall close enough together leave no route.
- A closure lengthens a wait in open days, and so dates the new document later. A plan may count on
  that to keep a proof fresh.

### Papers and last days
- A paper is valid on the day that it expires, and is recent enough at exactly the greatest age.
- A mailed proof only has to be valid on the day of the application, and not while the office has
  it.
- A step's `last_day` goes by the proofs that it lists, even if another combination, a new copy, or
  a paper that's away or pending would last longer. It's left out if it would be after the year
  9999.

### Mail
- Mail can come on any day. A step counts on a delivery or a return that hasn't been reported only
  from tomorrow, even on the day that it's due.
- An answer that comes the same day is due once its application is recorded, so the plan's next step
  that day gets `check_mail` until the answer is recorded too.
- An original stays away whatever becomes of its application. Its past absences aren't kept, so an
  application can be backdated into one.

### Second copies
- Of the copies of a document that a plan orders, each after the first is a second copy. The first
  is one too if the resident has a paper that, once it's in hand, is good for all that they're
  ordered for. A paper that's in hand only counts if a step uses it, or another of theirs of that
  kind.
- While a valid copy of a wanted document is held, away or pending, another is only ordered as a
  proof. One that's away or pending adds nothing to a plan's total, and stays `on_its_way` with its
  own date, even if the other copy will come sooner.

### Missing proofs and questions
- If two wanted documents can't both be had, the earlier one in the list gets the route. The other
  has `no_route`, and its missing proofs are enough for it together with the earlier ones that have
  a route. If an earlier one lacks the same proof, finding that proof may give the route to it
  instead.
- Missing proofs are one set that would be enough, if each can be had when it's needed. Proofs that
  no office issues are named first. A held paper is named too, if it can't be used in time. It's the
  smallest set that a limited search found. If it found none, the wanted document itself is named.
- The resident is asked about what would get a second copy of a paper that they hold, if that paper
  can go stale, is away, or may have to be mailed.

### Applications and refusals
- An application is judged by the catalog as it is now, even if it's backdated. A `mailed` of null
  is the same as none.
- An application's `proofs` are the documents that were handed in, and a refusal is about those.
- Each refusal counts by itself, so a step may combine documents that were refused on different
  visits. A combination that takes no proof is ruled out by any refusal of a `combination`.
- A refused application can't be marked as delivered. Delete it, and add the paper.

### Members
- A resident has one case. Deleting it, or the account, ends its invitation and all following at
  once.
- An invitation works once, for seven days. A new one, or removing a caseworker, cancels it.
- Dismissing only looks among the agency's editors. If one's name is another's id, the first request
  dismisses the one with that id, and the next dismisses the one with that name.
- There's no quota on accounts or on plans.
