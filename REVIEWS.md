# Reviews

## January 9, 2027, at 79e1372

I read the rules and the page, and worked the released site in Chromium with real clicks and keys. I tried breaks against call-offs, due dates, turns, reservations and Running low, and edits that should unpack a bag. I also tried mistyped and far dates, odd text, full storage, replacing the register and getting it back, printing and a phone's width. With 300 readers, 1,500 copies and 45,000 past loans, no click that I timed took over 0.4 s. 2,000 random steps on the page found nothing, and nor did the rules' tests run as JavaScript. I broke no claim.

Each case below starts on Monday, March 1, 2027. Njellim is served on first Mondays, and Áŋŋel on second Wednesdays. The households were added in this order: Aikio (Áile) and Feodoroff (Piera) at Njellim, and Magga (Risten) at Áŋŋel. All read easy North Sámi, one book a visit, and nobody has had a turn. Áile has had Giđđa, whose one copy is aboard. Geassi and Ođđa, where they're named, are easy North Sámi titles with one copy, and Ođđa arrived on December 1, 2026.

### Bugs, worst first

**1. One household's break keeps the whole stop's visit from being called off.**

- Input: Áile has Giđđa at home, due March 1. Add Geassi. Give Aikio a break from March 2 with no last day, which is accepted. Pack the bags, which gives Geassi to Piera. The bus never gets there. On March 2, follow the trip's link "call off the visit", and press Call off for Njellim on March 1.
- Right answer: the visit is called off, and Geassi goes back on the shelf. README.md says that an earlier visit can be called off if nothing there is recorded and a bag is packed or a book is due. The ticket for breaks says that the stop's other households are served as usual.
- What it did: it listed the visit, and then refused: "A book is still on loan, and the bus would have no day to collect it. Bring it aboard first." That names no book, household or break, and the book can't be brought aboard, since the bus never came. Piera's bag stays packed.
- Calling off today's visit, or a coming one at which such a book is due, is refused in the same words. So is changing the stop's weekday. Giving the break a last day gets round it, but the page doesn't say so here.

**2. A past loan's date is dropped without a word if it's mistyped.**

- Input: add Ođđa and a second new title. Open Past loans for Áile, type 02/15/27 as the date, and pick Ođđa.
- Right answer: it's refused until the date is put right, as the break's form does with "Enter the year in full." With a date in February 2027, the loan is a turn, and Aikio is last on the other title's waiting list.
- What it did: it said "Áile has had Ođđa.", and saved the loan as "Date unknown". Aikio stayed first on that list, with "No turn yet". The date is also dropped for 02/29/2027, for 02/15/20277 and for one with no year.

**3. Adding a new title by hand names the wrong household when two copies are aboard.**

- Input: add Ođđa with two copies. On March 10's trip, one is kept for Aikio and one for Feodoroff. Add Ođđa to Risten's bag by hand, and then pack today's bags.
- Right answer: the list says "Kept for Feodoroff, Mar 1", since that's the turn that's overruled, and README.md says that the librarian is told whose it was. With two reservations in place of the turns, it does name the second reader.
- What it did: the list said "Kept for Aikio, Mar 1". Aikio still got Ođđa, and Feodoroff, who wasn't named, went without.

**4. Running low counts a visit at which nothing can be lent.**

- Input: give Feodoroff a break from March 2 with no last day, and open Running low.
- Right answer: Piera can't run out, as there's no visit at which he could get Giđđa. With the break from March 1, it says "Not within a year".
- What it did: it listed him as "Running low", and "Could run out" said "Today". Today's trip lists him under "Running low on this trip", beside a bag that says "Nothing can be lent".

### For the owner to decide

I saw each of these. They look deliberate or are allowed by README.md, but could hurt.

1. **Should a due date come back when a break is shortened?** With Giđđa at home and due today, give Aikio a break to March 31, 2028 by mistake, and then correct it to 2027. Giđđa stays "not due until Apr 3, 2028", and the correction says nothing about it. Only Undo puts it back, and not after a reload. The form itself suggests a last day "which you can change later".
2. **Should a scarce title go out just before a long break?** With Aikio away from March 2 to December 31, packing gives it Ođđa's only copy, due January 3, 2028. The other households wait out the title's year as a new one, and the due date is the only sign.
3. **Should a break until further notice stop the visit before it?** One from March 20 takes Ođđa out of Aikio's bag for March 1, and nothing can be lent that day. If the bag has already been handed over, the break is refused. So a household that has just borrowed needs a guessed last day, which leads to question 1.
4. **Should such a break unpack an earlier bag that hasn't been recorded yet?** Hand Piera his bag on March 1 without recording it, and on March 3 give Feodoroff a break from that day with no last day. The page says "Put back on the shelf: Giđđa.", though Piera has it, and March 1's bag is then empty.
5. **Should removing a book that's packed say so?** It asks nothing, and says only "Geassi is removed." The real copy is still in Aikio's bag.
6. **Should a past trip keep what was handed over?** Hand Giđđa to Piera, and then move him to Magga. Feodoroff's card for that day now says "Visited", and shows no book.
