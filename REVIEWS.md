# Reviews

## January 9, 2027, at 79e1372

I read the rules and the page, and worked the released site in Chromium with real clicks and keys. I tried breaks against call-offs, due dates, turns, reservations and Running low, and edits that should unpack a bag. I also tried mistyped and far dates, odd text, full storage, replacing the register and getting it back, printing and a phone's width. With 300 readers, 1,500 copies and 45,000 past loans, no click that I timed took over 0.4 s. 2,000 random steps on the page found nothing, and nor did the rules' tests run as JavaScript. I broke no claim.

Each case below starts on Monday, March 1, 2027. Njellim is served on first Mondays, and Áŋŋel on second Wednesdays. The households were added in this order: Aikio (Áile) and Feodoroff (Piera) at Njellim, and Magga (Risten) at Áŋŋel. All read easy North Sámi, one book a visit, and nobody has had a turn. Áile has had Giđđa, whose one copy is aboard. Geassi and Ođđa, where they're named, are easy North Sámi titles with one copy, and Ođđa arrived on December 1, 2026.

### Bugs, worst first

**1. One household's break keeps the whole stop's visit from being called off.**

- Input: Áile has Giđđa at home, due March 1. Add Geassi. Give Aikio a break from March 2 with no last day, which is accepted. Pack the bags, which gives Geassi to Piera. The bus never gets there. On March 2, follow the trip's link "call off the visit", and press Call off for Njellim on March 1.
- Right answer: the visit is called off, and Geassi goes back on the shelf. README.md says that an earlier visit can be called off if nothing there is recorded and a bag is packed or a book is due. The ticket for breaks says that the stop's other households are served as usual.
- What it did: it listed the visit, and then refused: "A book is still on loan, and the bus would have no day to collect it. Bring it aboard first." That names no book, household or break, and the book can't be brought aboard, since the bus never came. Piera's bag stays packed.
- Calling off today's visit, or a coming one at which such a book is due, is refused in the same words. So is changing the stop's weekday. Giving the break a last day gets round it, but the page doesn't say so here.

**2. A past loan's date is dropped without a word if it's mistyped.**

- Input: add Ođđa and a second new title. Open Past loans for Áile, type 02/15/27 as the date, and pick Ođđa.
- Right answer: it's refused until the date is put right, as the break's form does with "Enter the year in full." With a date in February 2027, the loan is a turn, and Aikio is last on the other title's waiting list.
- What it did: it said "Áile has had Ođđa.", and saved the loan as "Date unknown". Aikio stayed first on that list, with "No turn yet". The date is also dropped for 02/29/2027, for 02/15/20277 and for one with no year.

**3. Adding a new title by hand names the wrong household when two copies are aboard.**

- Input: add Ođđa with two copies. On March 10's trip, one is kept for Aikio and one for Feodoroff. Add Ođđa to Risten's bag by hand, and then pack today's bags.
- Right answer: the list says "Kept for Feodoroff, Mar 1", since that's the turn that's overruled, and README.md says that the librarian is told whose it was. With two reservations in place of the turns, it does name the second reader.
- What it did: the list said "Kept for Aikio, Mar 1". Aikio still got Ođđa, and Feodoroff, who wasn't named, went without.

**4. Running low counts a visit at which nothing can be lent.**

- Input: give Feodoroff a break from March 2 with no last day, and open Running low.
- Right answer: Piera can't run out, as there's no visit at which he could get Giđđa. With the break from March 1, it says "Not within a year".
- What it did: it listed him as "Running low", and "Could run out" said "Today". Today's trip lists him under "Running low on this trip", beside a bag that says "Nothing can be lent".

### For the owner to decide

I saw each of these. They look deliberate or are allowed by README.md, but could hurt.

1. **Should a due date come back when a break is shortened?** With Giđđa at home and due today, give Aikio a break to March 31, 2028 by mistake, and then correct it to 2027. Giđđa stays "not due until Apr 3, 2028", and the correction says nothing about it. Only Undo puts it back, and not after a reload. The form itself suggests a last day "which you can change later".
2. **Should a scarce title go out just before a long break?** With Aikio away from March 2 to December 31, packing gives it Ođđa's only copy, due January 3, 2028. The other households wait out the title's year as a new one, and the due date is the only sign.
3. **Should a break until further notice stop the visit before it?** One from March 20 takes Ođđa out of Aikio's bag for March 1, and nothing can be lent that day. If the bag has already been handed over, the break is refused. So a household that has just borrowed needs a guessed last day, which leads to question 1.
4. **Should such a break unpack an earlier bag that hasn't been recorded yet?** Hand Piera his bag on March 1 without recording it, and on March 3 give Feodoroff a break from that day with no last day. The page says "Put back on the shelf: Giđđa.", though Piera has it, and March 1's bag is then empty.
5. **Should removing a book that's packed say so?** It asks nothing, and says only "Geassi is removed." The real copy is still in Aikio's bag.
6. **Should a past trip keep what was handed over?** Hand Giđđa to Piera, and then move him to Magga. Feodoroff's card for that day now says "Visited", and shows no book.

## January 9, 2027, second review, at cb6f479

I looked where the review above didn't, in the released site in Chromium: how bags are filled within a household, turns across trips and months, repeats, renewals, series, and taking a step back without Undo. I found nothing wrong with double taps on a touch screen, Back with a dialog open, odd addresses, search and sorting with Sámi letters, four time zones and browser languages, cut or doubled backups, blocked storage or a frozen second tab. With 360 readers, and 1,800 reservations or 200 new titles, no click that I timed took over 0.6 s. I broke no claim, and didn't try other browsers or an update between releases. The program hasn't changed since that review, so its findings are still open.

The cases start as above. Áile's loan of Giđđa is dated February 1. Dolla is another easy North Sámi title with one copy.

### Bugs, worst first

**1. One reader gets two books while another gets none, though one of the two is all that suits them.**

- Input: let Áile read easy Inari Sámi too, and take two books a visit. Add Uulá to Aikio, who reads only easy Inari Sámi. Add Geassi, and the easy Inari Sámi title Puásui, with one copy. Nothing is new or reserved. Pack today's bags.
- Right answer: Geassi for Áile, Puásui for Uulá and Giđđa for Piera. README.md says that once each household has something, "every reader gets one, and so on up to their number of books a visit".
- What it did: Áile got both Geassi and Puásui. Uulá got "Nothing suitable is free just now."
- It's the same with Uulá in Feodoroff. If Áile takes one book, she gets Puásui, and Uulá goes without while Geassi stays on the shelf.
- One language is enough. From the start, let Áile take two books, make Giđđa and Geassi parts 1 and 2 of a series, and add Dolla. Add Elle to Aikio, who has had Giđđa and Dolla. Áile gets Geassi and Dolla, and Elle nothing.

**2. A new title is shown as kept for a visit at which it won't be packed.**

- Input: add Ođđa, which Piera has had at home since February 1, due today. Risten reserves it. Mark Aikio as visited, and then mark Ođđa as aboard. Change nothing more, and pack the bags on March 10.
- Right answer: the page names the household that will get it. Aikio is first in line and is visited within five weeks of March 10, so that's Aikio on April 5. Or else Risten gets it on March 10, as the page said.
- What it did: March 1's trip said "Kept for Magga, Mar 10", and Risten's reservation said "Kept for Mar 10", which the librarian would pass on to her. On March 10 it wasn't packed for her, and the trip said "Kept for Aikio, Apr 5".
- The two trips already disagree on March 1, and do so without the reservation too. README.md warns that a waiting reservation may be kept on a later trip's page, but not that a kept one may go without.

**3. Pressing Enter twice in Past loans records a book that nobody chose.**

- Input: add Geassi and Dolla. Open Past loans for Risten, type Geassi, and press Enter twice, about a tenth of a second apart.
- Right answer: only Geassi is recorded, as with a double click or a double tap. A book on her record isn't packed for her again.
- What it did: it recorded Dolla too, the first title in the alphabet, with a passing "Risten has had Dolla." Holding Enter down goes on through the list, a title at a time.

**4. A correction to a series' capitals is dropped, and the page says that it's saved.**

- Input: put Giđđa in the series "jahki", and add Geassi as part 2. Edit each book, and change its series to "Jahki".
- Right answer: the series is now "Jahki", or the form says why it can't be.
- What it did: it said "Giđđa is saved." and "Geassi is saved.", and the series stayed "jahki".

### For the owner to decide

I saw each of these. They look deliberate or are allowed by README.md, but could hurt.

1. **Should a household that doesn't want a new title hold it up?** Add Ođđa, which Piera has had with no date. Each month, take it out of Aikio's bag and mark Aikio as visited. On Magga's trips it's "Kept for Aikio" for April 5, then May 3, then June 7, and Risten never gets it unless it's added by hand. Being out sends a household to the back of the line, but saying no doesn't.
2. **Should a new title be renewed while households wait their turn?** With Ođđa at Piera's, due today, and Aikio and Magga waiting, three renewals made it due June 7. Nothing said that anyone was waiting.
3. **Should one household get two new titles while the next gets an empty bag?** Let Áile read Inari Sámi too and take two books, and let Piera have had Giđđa. Add Ođđa, and an Inari Sámi title that arrived on January 5. Áile gets both, and Piera nothing. One each was possible.
4. **Should "They came after all" bring the bag back?** Add Geassi to Piera's bag by hand, press "Nobody home", and then "They came after all". The bag is empty, though the real one may be untouched, and its button says "Mark as visited". Packing again gives Piera Giđđa, and puts Geassi in Aikio's bag.
5. **Should a repeat that's picked by mistake stay asked for?** Let Piera have had Giđđa too. Add it to Áile's bag as a repeat, and take it out again. On April 5 it's packed for her as "Asked again". The request can be dropped on her page, but the trip doesn't say that it's still there.
6. **Should marking a repeat as unread erase the first loan too?** README.md says to mark a book that wasn't read as unread. Doing so after a repeat removed both loans without asking, and the next trip packed the book for that reader as unread.
7. **Should a household's turn leave with its reader?** Áile had Ođđa on February 1, so Aikio is last in line for the next new title. Add Elle to Aikio and remove Áile, and Aikio is first, with "No turn yet".
8. **Should "Put back" restore due dates?** Hand Giđđa to Piera, call off Njellim's April 5, and put it back. Giđđa stays due May 3, and "The visit is back on." doesn't say so. This is like question 1 of the review above.
9. **Should Undo take down "Put back on the shelf"?** After case 2 of the ticket for breaks, that notice stays up, though the books are in the bag again. Following it would empty the real bag.
10. **Can two parts of a series share a title and an author?** Part 2 of Máidnasat, also called Máidnasat, is refused with "Open it to add a copy." Doing that would make it a copy of part 1.
