# Reviews

## 9 January 2027, at 554273a (a step's last day)

**No bug was found.** All of this was tried on the built server, over HTTP:
- 18,000 random catalogs and cases, with calendars, mailed originals, late mail and refusals. Each
  step and its `last_day` were worked out again by a separate program, and all agreed. In the 7,000
  small ones, a day-by-day search found no missed route of up to four applications, and the missing
  proofs were enough to open one.
- 50,000 catalogs built around a known route of 3 to 10 steps, with little time to spare and up to
  four goals. Each got a route.
- Dates from the year 0 to 9999, a closure until 2099, odd fees and names, misspelled fields, and
  time zones.
- A stranger, a removed caseworker, a reused name, repeated keys, two callers with one code, eight
  mailing one original, and a restart after `kill -9`.
- Catalogs at the limits, with 20 goals. The worst plan took 5 s and 370 MB. Another caller was
  answered at once while eight of those ran.

### For the owner to decide
README.md or NOTES.md names each of these, but each could hurt a resident. The worst come first.
Today is 9 January 2027. Offices are open every day and proofs are shown, unless it says otherwise.

1. **Going on a `last_day` can lose the route, and the reply doesn't say so.** A certificate takes a
   bill at most 60 days old, and 10 days. The card takes the certificate and a passport. My bill is
   dated today, and my passport expires on 22 January. The certificate's `last_day` is 10 March, but
   after 12 January the card has `no_route`. The ticket allows this. Should a step also give the last
   day that keeps the rest of the plan?
2. **A later step can mail the paper that a `last_day` counts on.** The card takes my passport and a
   bill that's good until 8 February. A visa takes the passport by mail, for 90 days. Both steps are
   today, and the card's `last_day` is 8 February. If I book that day off and post the visa today,
   that's recorded with no warning, and the card then has `no_route`. Only README.md says that the
   steps have to keep their order.
3. **A wanted document that's about to expire is `done`.** The card takes a valid card, and mine
   expires on 12 January. The plan says `done`, with no step. Once it has expired, it's `no_route`.
4. **A late delivery can give a certain `no_route`, though it may still open one.** The card takes a
   certificate at most 30 days old. Mine was due on 5 December, and the bill that I got it with is
   now too old. The plan says `blocked`, `no_route`, and that a bill is missing. When the
   certificate comes, dated 7 January, it says `apply_now`.
5. **`last_day` can be months too early.** The card takes a bill at most 60 days old. I add one that's
   60 days old, and then one dated today. The step lists the old one, and its `last_day` is today,
   though the other is good until 10 March.
6. **A refusal can rule out too little, or too much.** The card takes a bill. I hand in a bill and a
   passport (with `"mailed": []`), and am refused. The plan sends me back with the same bill. If I'm
   refused with the bill alone, and then add a new bill, it says `no_route` and that the card itself
   is missing, until I change the refusal to rule out `nothing`.
7. **An original that was mailed for a withdrawn procedure stays in the plan.** Recording the
   application gets 400, even with `mailed`, and the error doesn't say to remove the paper. The plan
   then says `apply_now` at another office, with that original.
8. **The search misses routes when ten or more goals each mail the same original** against their own
   deadlines. Of 15 cases that had a route, it missed none with up to 9 goals, 2 with 10, and 8 with
   12. It said `no_route_found` each time, and never `no_route`.
9. **No second copy is ordered to save a long wait.** Two offices each keep a certificate for 200
   days, and a copy takes 3. The second application is put off until 31 July. The ticket leaves this
   for later.

The open question in NOTES.md also stands. If the city is open from Monday to Friday, and my bill is
good until Sunday 17 January, `last_day` is Friday the 15th. By the ticket's words it's the 17th.

## 9 January 2027, at 90dfdb4 (where the review above didn't look)

### One bug
**A member whose name is an email address can never be made an editor.**
- Input: someone sends `POST /join` with the name `eve@city.gov`. That gets 200, and they can log in.
  The administrator sends `PUT /agencies/city`, and then `PUT /agencies/city/editors/eve@city.gov`.
- Right answer: 204, after which Eve can edit the city's procedures and calendar. README.md says that
  this route appoints a member by name, and no page puts a limit on names. Agency staff are likely
  to sign up with their work address. If such names aren't wanted, joining should say so.
- What it did: 404 `not_found`, "it wasn't found", just as for a name that nobody has. Eve's edits then
  get 403 `not_an_editor`. It's the same with `%40` for the `@`, with `eve@city`, and after a
  restart. Her account is shown as `unconfirmed`, and no route confirms or renames it, so she has to
  guess that she needs a second account. `eve`, `Ann Lee` and `josé` are all appointed, and an address
  works as the name of a resident, a caseworker or the first administrator.

### What else was tried
All of this was on the built server, over HTTP, and showed no other bug:
- 14,000 random towns of up to 24 documents and six goals. No step broke a rule, or could have been
  moved earlier by itself. One plan had a needless step (gap 3 below).
- 22,000 more. A goal with `no_route` never got one when the goals were shuffled, and papers that
  weren't asked about never changed a goal's status. In 9,000 of them the resident followed the plan
  to its end, and always got what was first `planned`. Time was passed by entering the case again
  with earlier dates.
- Data from the first saved layout (52a4cfa), opened by today's build after `kill -9`. The case, the
  catalog, a caseworker and a repeated key were all kept.
- A file that can't grow (507, and nothing lost), a journal that's cut short or has a bit flipped, and
  a second server on the same data (none of those starts), and data that's reached through a link.
- Two deliveries racing a refusal, a 21st caseworker, and an administrator who asks for a case.
- 10,000 procedures with the longest ids and 100 closed spans, with a full case, and 9,500 ways to get
  one document. No read took a second.

### For the owner to decide
NOTES.md or README.md allows each of these, but each could hurt a resident. The worst come first.
Offices are open every day and proofs are shown, unless it says otherwise.

1. **Owning up to a useless paper can cost a year and a large fee.** The card takes 5 days, with a
   certificate and a bill at most 30 days old. The certificate takes 10 days, a new bill takes 1, and
   neither needs a proof. A court issues the card with no proof, in 365 days, for 900. With no papers,
   my plan takes 15 days and costs 20. I add a bill that's 25 days old, and am told `apply_now` at the
   court. No step uses my bill, but a new one counts as a second copy. README.md's known limit speaks
   of waits, and not of fees or of a copy that can't be used.
2. **The search misses routes with one goal or three, and not only with "about ten".** The card takes
   a valid permit, and a certificate that takes 300 days and no proof. My permit expires in 30 days.
   It's renewed on the spot for 30 more, with the old permit and any one of five papers, all of which
   I hold. Nine renewals would do. The plan gives up after 0.03 s with `no_route_found`, has no step,
   and calls the certificate missing. If the office accepts only three of those papers, it finds the
   route. In one random town, too, adding a third goal took the route from the second.
3. **A plan can pay twice for a document that it needs once.** One random plan, with five goals,
   ordered a second copy of a wanted document that never expires. The first copy would have served
   the same step on the same day.
4. **Mail that's lost holds a plan up for good.** The card takes a certificate, which takes 3 days and
   no proof. I applied for it 400 days ago, and it never came. The plan says `wait`, and that the card
   is `planned` for tomorrow, as it will every day. `due` lists the application, but nothing says to
   delete it and apply again.
