# Amended List of Parties

This is a page for a court typist whose cases outlast their parties. You enter the original parties
and each dated order. The page keeps everyone's number, builds the heading for any date, and checks
a draft order for references that the judge should see, such as a range that includes someone who
has died. It runs in the browser and sends nothing anywhere.

## Getting started

You need Stet, and Node 22.15 or later. Run this in the project's folder, and then open
http://127.0.0.1:8080.

    stet run

The first visit opens a made-up partition suit. Suppose that its defendant 3 has died, and the court
has brought her son on record.

1. Press **Record an order**. "Substitute heirs" is already chosen.
2. Type `01.02.2025` as the date of the order. Dates always have the day first.
3. Type `Kamala` as the party, and press Enter.
4. Type `Nitin Deshmukh` as the name of heir 3(a), and press **Save order**.

The heading now has a remark on her line, and her son beneath her:

    3. Kamala Deshmukh, w/o Baburao Deshmukh, r/o Nimbhore
       Since deceased; legal representatives substituted by order dated 01.02.2025
       3(a). Nitin Deshmukh

Now press **Check a draft**, and replace the draft with `Defendants 1 and 3 shall pay.` The page
marks the reference, and gives this point for the judge:

    “Defendants 1 and 3”
    Defendant 3, Kamala Deshmukh, has died, and was succeeded by 3(a).
    Those who remain: Defendants 1 and 3(a)

**Make the note** puts every such point on one sheet. The rest of the page works like this:

- **New case** begins a case of your own. You can paste a whole list of parties into a name's field.
- **As on** sets the date for everything below it. Type one, or drag the timeline.
- **Heading and orders** has the memo of parties, which you can copy, print or download for Word (as
  RTF). An order can add a party, strike one out, record a death, substitute heirs, close a death
  without heirs, appoint a minor's guardian or declare a minor major. Its menu corrects or cancels
  it, and restores or deletes one that's cancelled.
- **Lifelines** charts who was on record when.
- **Cases** switches between cases and downloads backups. Cases are kept only in this browser, so
  keep backups.

## What's proved, and what's only tested

It's proved that once a case has had an order, nothing that you record, correct or delete gives a
number out again. It's proved that heirs are numbered beneath the one they replace, and that a
heading reflects just the orders made by its date. And it's proved that once a reference has been
read, everyone in it who has died or been struck out is reported to the judge, even from the middle
of a range.

**Finding the references in a draft is only tested, and a list that's only half read can be green.**
For example, "Defendants 3, Fourth, and 5" passes as in order, since only the 3 is read. Every
reference that was read is marked, so read the unmarked words yourself.

The proofs are about a case's parties and orders, and what's worked out from them. For every rule
below, these are only tested too:

- turning what's typed or pasted into an order, and the numbers, choices and notices that a form
  shows;
- what the page draws, prints, copies and downloads, and how it writes a number or a date;
- the words of questions, refusals, messages and points, unless a rule says otherwise;
- saving, backups, and what Undo and Redo put back;
- that no draft or case makes the page hang, or stop with an error.

The page is written in Stet, whose pages are experimental. It has only been tried in Chromium, and
its RTF files haven't been opened in Word itself.

The full [rules](#the-rules) come next, with [what the check reads](#what-the-check-reads) and [how
a paste is read](#pasting-a-list). Then come the [limits, by task](#limits-by-task), and a [guide to
the code](#working-on-it).

## The rules

A case's *register* is its original parties and its orders. A party is *gone* once an order has
recorded their death or struck them out. Nothing below is proved unless it says so.

### Numbers

**A number is never reused.** This is proved:

- No two people in a case share a number, counting those who are gone or in cancelled orders.
- Anyone who's added gets the number after the highest ever given on their side. So numbers follow
  the order of typing, and an old addition that's typed in late moves nobody.
- Recording an order changes no earlier entry.
- Once a case has had an order, correcting or cancelling keeps every number.
- Deleting an order retires its numbers, which nobody then gets.

The compiler checks that only the two forms and an order's menu use the code that saves these
changes. A saved case or a backup that gives a number twice, or gives a retired one, is refused.

Two things do free numbers, so that a typing slip can be put right. The original list can be retyped
until the first order is recorded, and deleting that order doesn't free the list again. And Undo
goes back to before an entry was typed.

**Successors are numbered beneath the one they replace,** as 2(a) and then 2(a)(i). It's proved that
each heir takes the next place directly beneath the deceased, and that nobody else is beneath
anyone.

### Orders

**The orders make sense in the order of their dates.** So nobody can be struck out before they
joined, or succeeded after they were struck out. It's proved that a new order is accepted if it
makes sense on its date, leaves the later ones making sense, and needs no number past 9,999, and
that no other is. The same goes for a correction that keeps the order's kind, party and numbers. So
adding a forgotten heir is refused if a later closing relies on there being none. The form also
refuses an order that's dated after today.

**Every representative was a living party on record when named.** A representative is someone who's
already a party, on either side, and is named to stand for one who has died. This is proved, after
any order, correction, cancelling or restoring:

- A substitution has at least one new heir or representative.
- Naming a representative never gives, frees or changes a number.
- They're living and on record by the orders before that one. One day's orders count as typed.
- They aren't the deceased, or already that party's heir or representative.
- A dead party who has had an heir or a representative can't be struck out.

A party's heirs are those directly beneath them, so 2(b)(i) can be named to represent 2. A
representative stands even if a later order says that they had already died, and a draft is told of
that death as it is of an heir's. The form points out a new heir's namesake who is living and on
record on the order's date. The names have to be the same, capitals included, once extra spaces are
dropped.

**A death is closed only for a party on record, or a dead one who's outstanding.** Closing settles a
death without heirs, because it has abated or substitution is dispensed with. The order also records
the death, if none has. A later substitution supersedes it from then on, and the party can still be
struck out. It's proved that a death can't be closed while an earlier closing stands, or while the
party has an heir or representative who isn't struck out. That this agrees with the list of what's
outstanding is only tested.

### Correcting, deleting and undoing

**A second date of death or a changed name isn't saved until you confirm it.** Each has a question
of its own, and going back from either saves nothing and keeps the form as it was typed. Restoring,
Undo and Redo don't ask.

- Saving asks if a newly typed date of death differs from one in another uncancelled order about
  that party, even when you're correcting a cancelled order. The question gives both dates and that
  order's. After a yes, a heading shows the date from its latest order that gives one.
- Once a case has had an order, saving asks if a correction changes the name beside a number. The
  question gives each such number with its old and new names.

It's proved that the check before saving stops every such change that wasn't confirmed and nothing
else, and that only a yes to a question about just that change confirms it. That saving goes through
that check is only tested, and so is that the question's words show the change.

**Only a cancelled order is ever deleted, and only the one that you said yes to.** The question
gives its caption, date and summary. The order leaves the list, the count under Cases and later
backups, with its note and the names that it brought. Only its position and the bare numbers that it
gave are kept. Only Undo brings it back, and Redo doesn't ask again. This is proved:

- "Delete…" deletes nothing without a yes.
- The order is deleted if it's cancelled, unless another tab has changed it, or has deleted or
  brought back another order. Otherwise the case doesn't change.
- The other orders are unchanged, keep their sequence, and still make sense.
- On every date, the heading has the same lines as before, and the same things are outstanding.

That the yes is for the order which the question showed is only tested. So is that a draft's marks
stay the same. A cancelled order about someone whose own order has been deleted stays listed, with
their number but no name, and can't be restored.

**Undo and Redo never change a case without saying so,** on any screen and even with storage full,
and they leave the draft alone. The message says which was done, and gives the caption and date of
the order or the filing. After Undo, it says that Redo brings the change back. It's proved that they
show a message whenever they put a case back.

### The heading

**A heading reflects only the orders made by its date.** So a death shows from the date of the order
that records it. The dead and the struck out stay in the heading, with a remark in red. Of any
heading, this much is proved:

- It lists just the people brought on record by then. Each is there once, on their own side and in
  the order of their numbers, with heirs after the one they replace, to any number of generations.
- It lists an heir only if it shows the one they replace as dead.
- Each line has the name and particulars that its order gives.
- Someone is shown as gone if an order made by the date says so, and not otherwise. Later or
  cancelled orders make no difference.
- A living minor has the guardian whom the latest order appoints, whichever was typed first.
- Each line has the dated remarks that its orders call for, and no others. That includes closings,
  and representatives, who are noted on their own line and on the dead party's.
- The paragraphs that are made for copying or for Word have all of those lines and remarks.

The sides' titles, and how a list of representatives is written, are only tested.

**What's outstanding on a date depends only on the uncancelled orders made by then.** That's proved.
That the list has these people, and no others, is only tested:

- A dead party is outstanding while they have no heir or representative who isn't struck out, unless
  a closing stands. The points then say that no legal representative is on record, and so does the
  chart of lifelines. An heir or representative who has died is outstanding in their own right.
- A minor is outstanding while they have no guardian, or a dead one.

**A guardian is only a name,** and counts as dead from the first order that records the death of a
party with that name, apart from capitals and spacing. That order may be a substitution or a
closing. The heading goes on naming the guardian, but the minor is flagged until a new one is
appointed, or they're declared major or are gone. It's proved that the check finds the minors whom
this rule describes, and no others. Comparing the names, finding the date on which a guardian was
named, and the guardian's number are only tested.

### The check

**Any reference that includes a deceased or removed party is flagged, if it's read in full.** Once a
reference has been read, this is proved:

- A range such as "two to five", "2(a) to (c)" or "2(b)(ii) to 4" includes its ends, all who stand
  between them in a heading, and all who are numbered beneath either end. It includes nobody else.
- A numbered reference to a dead party also reaches their representatives, and all who are beneath
  those, through any number of later deaths. It reaches nobody else. A reference by name, or to "the
  defendants", doesn't follow representatives.
- Everyone whom it includes or reaches, and who's gone by the date, is given by number and name in a
  point for the judge and in the note. That's so even if they're represented or the death is closed.
  Nobody else is reported as gone.
- It's flagged if it includes someone who's gone, someone who had died by the date though the order
  came later, or a minor with no guardian or a dead one. A general reference such as "the
  defendants" gets a milder flag.
- It's flagged if a range runs backwards, or if a number that's written couldn't be checked, was
  never given, or isn't a party's on that date. So is a range that passes over an added party whose
  order was deleted.
- It's in order if there's none of that, and it includes nobody who joined later or whose order was
  cancelled or deleted. So being a representative never flags anyone.
- Every flagged reference has a point that quotes it, however many there are. Only general ones may
  share a point. The note has every point, with all of its sentences.
- The marked copy is the whole draft, and where references overlap, the more serious mark shows.

These are only tested:

- A point gives every other reason for its flag too, such as a minor with no guardian in a range
  that also has a dead party.
- Anyone else who isn't yet or never was a party is flagged inside a range, or as the 3 of "3
  onwards". Of a deleted order's number, the point says that there's no such party.
- Among those reached through a representative, a minor with no guardian or a dead one is reported,
  and the living are in "Those who remain".
- The sentence about a dead party names all their heirs and representatives while any isn't struck
  out. In a numbered reference, each who is has a sentence of their own.
- Where a numbered reference includes someone who's gone, "Those who remain" lists the rest, and
  **Copy** puts those words on the clipboard. A reference with "and others", in any of its forms,
  has no such list on the page or in the note, since nobody knows who was meant. The notice that a
  browser refused to copy was only tried by hand.
- A party's number stays on one line in the points, the note, the heading's remarks and Outstanding,
  unless it's wider than the line.
- The paragraph numbers, the tally and the order of the points.

**The check never changes a word of the draft.** The compiler checks that a draft is set only by the
typing box, by Clear with its "Put it back", and by adding a case. What each of those puts there is
only tested.

## What the check reads

It reads English: "defendants two to five", "Deft. Nos. 1, 3 & 4", "the 2nd defendant", "D2–D5",
"D.3", "2(a) to (c)", "2/1", and parties' full names. Where words could be read two ways, it prefers
a needless flag. So "sold by D2 to D5" is taken as a range, and "the heirs of defendant 2" is
flagged. All of this section is only tested.

**Lists and ranges**

- A list of numbers or ordinals goes on after a comma, "and", "&", "or", "nor", "also", "so also",
  "as well as", "along with", "alongwith" and "together with".
- A range's ends may be in different styles, as in "the 3rd defendant to No. 6".
- A list or a range goes on after remarks in brackets, which may be of any length and have brackets
  of their own, as in "3 (guardian of 2(c)) to 6". A reference inside one is checked by itself.
- It also goes on after any party's name between commas, if the check finds that name, as in "7, the
  State of Maharashtra, and 4". Anyone else's name has to be all in capitalized words.
- A list is flagged as unreadable if it goes on to a blank such as "___" or "...", to a number such
  as "IV", "(4)", "2.1" or "D2.1", or past a blank line. So are "3 to the last" and "3 to 6th
  defendants". A figure that begins a line as "4. Costs" does is a paragraph's, after a blank line
  or a bare title.
- A "No." or "Nos." outside any list begins a reference if it's straight after a comma, a semicolon,
  "and", "but" or "while". It's to the side of the last numbered reference, unless a blank line or
  the "No." of something else, such as "Gat No. 88", has come between them.

**A whole side**

- "The defendants" includes the whole side. So does "the defendants one last opportunity", "two more
  weeks" or "one-sixth".
- So do "and others", "and another" and "and two others", with any number, and "along with two
  others", "and the others", "and several others" and "et al".

**Figures that aren't parties**

- In a list, a number after "and", "&", "or" or "nor" is a party whatever word follows, even in
  "defendant 3 and two acres" or "and one Ram Lal". A date, a percentage or a sum never is, as in
  "4.05.2020", "4th March", "4 per cent", "50,000", "5 lakh" or "500 rupees". A figure that only
  might be one is a party, as in "and 4 May" with no year, or "and 5000".
- Exhibits such as "Ex. D2" and "Ex.R4", and rules such as "O.22 R.4", are passed over. An exhibit,
  a witness, a section or a sum such as "Rs.500" doesn't change the reference before it.
- A suit has no respondents, so "Respondent No.4", "R4" and "R3 to R6" are flagged as numbers that
  couldn't be checked.

**Heirs' letters**

- They may be run together, as in "2(a)(b)(c)", "2A/B" or "2A/2B". "Defendants 2/3" is read as 2(c),
  and not as two people. "2.1" is never read as 2(a).
- A figure may follow an heir's letter, as in "2A to C 15 days". But in "2A and D 4", a side's
  initial begins a party's number unless the figure reads as a quantity, and "D 4 copies" is read
  in both ways. "B-15" and "s/o" aren't heirs.
- After a long dash (— or –), a small "a" with a space and a word after it is the English word,
  unless that word goes on with a list or range. So "2—a farmer—" and "2—a 60-year-old" are
  defendant 2, and so is "2–a shall pay". A list goes on after the remark's closing dash.
- A dash after an heir's letter begins a range, as in "2-A – 2-C" or "2A-4". If the letter repeats
  the list's own initial, as in "A2-A-4", it's read as appellants 2 to 4, which takes in more.

**Names**

- A name that has "s/o", "son of", "aged 45" or the like in it is found by the part before those
  words, though the heading has all of it. "Pasting a list" gives all such words.
- A name is also found without a number, a common honorific or a bracket before it, without "c/o",
  "through", "since" or a spaced dash after it, and by an alias that follows "alias", "@" or "urf".
  "Sita, Ram" is read as one person and as two.

## Pasting a list

A list that's pasted into a blank line of a form fills a row for each person. A paste that's
accepted loses no word but the numbers. One that's refused fills in nothing, and the form quotes the
first line at fault. All of this section is only tested, on examples and on generated lists that are
followed to the register and a draft.

**A line's number is a figure followed by a full stop, a bracket or a tab.** A colon or a dash after
such a number goes with it, as in "(4): Devi Bai" or "3(a) - Gita Bai". A date or a measure such as
"2.5 acres" is no number. If the first line has a number, whether plain or an heir's, a line without
one goes on with the person above. Otherwise each line is a person. If a number is alone on its
line, the name is on the next.

**A pasted name ends at the end of its line or at a tab,** or sooner at a comma, "s/o", "d/o", "w/o"
or "r/o". It also ends before "son of", "daughter of", "wife of", "widow of" and "resident of", and
before "age" or "aged" if a figure or "about" comes next, whatever punctuation is between. These are
whole words, in any capitals. They don't count at the start of a name, even after "The" or "Smt.",
so "Widow of Ram Lal" is kept whole. They do count if they run on into the next line or column, so
"Home for the Aged" above "12 Temple Road" ends before "Aged". The rest goes into the particulars.

One row of a table that's pasted into a name is split in the same way. So is a paste that replaces
the whole name of someone already on the form, and then the rest is added to their particulars. Any
other single line with no number to check goes into the field as it is. So does a paste into part of
a name, number and all, once that has been checked.

**In the original list, a paste is refused if anyone would get a number other than the one beside
them,** or if a line is an heir's, such as "2(a). Gita", or "(a) Gita" beneath a number. That goes
for a single line too, and for a paste into a name that's in use. A number may have a title, as in
"D4." or "No. 4.".

**In an order, people with plain figures get the next free numbers,** whatever the figures are. A
doubtful figure stays in the text of a new row, even with a tab after it. That's one of four digits,
one with a title, or one in a list whose first line has no number. The form for adding parties
refuses a line with a whole heir's number.

**An heir who's pasted with an heir's number gets that number on the form, or the paste is
refused.** The form then gives the number that was due, or asks for the party if none is chosen yet.

- A line has an heir's number if it begins with one that's closed by a full stop, a bracket or a
  tab. It may be whole, as a draft would write it: "3(a)", "3A", "3-A", "3/1", "D3(a)" or "Defendant
  No. 3(a)". It may be the last part alone, as in "(a)", "a)", "a." or "(ii)". Such a line begins an
  heir, and its number is left out of the name.
- "3. (a)" is 3(a), and so is a "3(a)" that follows a table's own serial number. "(2)" is a plain
  figure, except among heirs whom the heading numbers in that way, as 2(b)(i)(2).
- A single line is checked too, and so is a paste into a name that's in use, also in a correction. A
  row that's in use holds one heir, so a paste that goes on to a second heir's number is refused
  there.

## Limits, by task

### When you paste parties or heirs

- A space, a colon or a dash doesn't close a number, since "4 Devi Bai" can't be told from "12
  Temple Road". So in the original list, "4 Devi Bai", "4: Devi Bai" or "4 - Devi Bai" may become
  defendant 3, with the 4 in her name. In a numbered list, "3 Devi Bai" joins defendant 2's
  particulars with no question.
- Nor are "3/1 Gita" and "3A Gita" taken as heirs' numbers, since "12/1 Temple Road" is an address.
  Nor is one that a draft couldn't use, such as "3(iv)" or an heir after the 99th, or one after a
  bullet or in the middle of a line. Such a line stays in a name, or goes on with the heir above,
  and isn't checked. In a list, "3.1 Gita" has the plain figure 3, and leaves the 1.
- A capital and a full stop, as in "A. Rohan", is an initial, even in a list that's lettered A., B.
  and C. "p.o. Wadgaon" has no number either.
- Any other line that begins as a number does is taken for one, such as "No. 12." in the original
  list, or "12/1. Temple Road" or "(M)" among heirs. Join it to the line above, and paste again.
- **A long name that wraps onto a second line is cut short,** so mend it in the form.
- Whatever stays in a name will be in the heading, so delete any number from it by hand, whether it
  was typed or pasted. In an order, a single line such as "1. Gita" goes in with its figure. Move
  any address out of a name too, or a draft may not find it.
- Once 7 is used up, a "7. Gita Bai" that's pasted into an order becomes 8 with no warning.
- Numbers are checked as they're pasted. Inserting or removing a line afterwards renumbers those
  below it, and so does choosing another party for the heirs, as the form shows.
- Someone who's pasted as "aged 9, minor" isn't treated as a minor until the box is ticked.

### When you record an order

- Enter additions oldest first, since each takes the next free number whatever its date.
- Typing "D2" as an order's party and pressing Enter picks 2(a) if 2 can't have that order, so check
  the name that shows.
- Appointing a guardian makes any party a minor in the heading, with no question.
- **A guardian's death is missed if they aren't a party, or are spelt otherwise,** even by a "Smt.".
  It's also missed if they were named on a date after a namesake's death was recorded.
- A date of death before the filing isn't queried.
- Three messages at once can cover a form's Save button, until one goes or is dismissed.

### When you put a slip right

- **Undo is lost** when you reload or open another case, or when another tab changes any case. **A
  number then stays used up,** even if its order is cancelled and deleted.
- If another tab deletes any order of the case, or undoes a deletion, an open correction or
  "Delete…" question is refused, and has to be begun again.

### When you check a draft

**These lists are only half read, and the part that's read can be green:**

- "or others", "with others", "and the rest" or "etc.";
- "3 to and including 6", "3 / 4 / 5", "3 and onwards", or the 4 of "the 4 to 6th defendant";
- an ordinal word among figures, as in "Defendants 3, Fourth, and 5";
- semicolons alone after a singular title, as in "Defendant No.1; 3; 4";
- after a singular title, a number that looks like a quantity and has no "and", "&", "or" or "nor"
  before it, as in "defendant 1 together with 4 share the well";
- a list or a range after a remark in small letters with no brackets, as in "defendants 1, s/o Ram,
  and 4", "3, the purchaser, to 6", "the 5th, the purchaser, and the 6th defendant", "3—the
  purchaser—and 5" or "3—a sister, and 5", or after such a name that's no party's, as in "6, Bank of
  India, and 4";
- a list after both a name and an address, as in "defendants 3, Kamala Deshmukh, Nimbhore, and 5";
- a range with a bare name between two titles, as in "defendant 3 Devi Bai to defendant 6", one that
  a page's footer interrupts, or a backwards one with two titles, as in "defendant 6 to defendant
  3";
- a number that's cut off from its list and has no "No.", as in "defendant 3 is served and 4 is
  not", "defendant 3 and the 4th" or "the 3rd defendant nor the 4th";
- a bare number or "No." in brackets inside a list, as in "defendants 1 (and 4) and 3" or "3
  (guardian of 2(a) and 2(b)) and 6", though it's under the list's mark;
- a bare "A" or "I" that's an heir's, as in "defendants 2A to I", or an heir's D, P or R before a
  quantity that the check doesn't know, as in "defendants 3A to D 1 room each".

**These aren't read as references:**

- "he", "the parties", or part of a name;
- a word that's split at a line's end or run into the next, as in "DefendantNo.4" or "i.e.D5", or
  the short forms "d-4", "d.4", "Ds 3 to 6" and "D.No.4";
- "D3" or "RR 2 to 4" in an appeal, or the titles "Respt.", "Opponent" and "Applicant";
- a name that a blank line splits, a name of one word in small letters, as in "the tahsildar", or
  "Patil and Sons" for "Patil & Sons";
- a name that was entered with "also known as", "a.k.a." or "wd/o", unless the draft has all of it,
  or an alias that was pasted after a comma, which goes into the particulars;
- a party who could be one more exhibit, as in "give Ex. D1 to D5" or "Exs. P1 and P2, D4 has
  signed";
- a "No." in any place but those under "Lists and ranges", as in "No. 4 is absent" at the start of a
  sentence, "against No. 4", or "he has not come, nor No. 4". "Against No. 4" looks like the "No."
  of something else, so those after it aren't followed either.

**These are read as someone else:**

- An "a" after a hyphen is an heir, so "2-a farmer" passes as 2(a). So is a capital, as in "2—A
  farmer".
- A clause's letter straight after a number is an heir, so "defendant 2 (a) shall vacate" is 2(a).
- A letter and a spaced figure may be taken for an heir, as in "defendant 2A, S. 6" or "defendant
  2(a) and D. 3".
- A quantity that isn't among the words that the check knows is a party, so "the defendants one
  room" is defendant 1.

A very large case is slow to check. With 1,700 parties and a draft of 40 paragraphs that each cover
a whole side, a keystroke takes about 3 seconds.

### When you read the points or the lifelines

- **"Those who remain" only tells who's on record, and the sentence may rightly be about the dead,**
  as in "notice to the LRs of defendant No.2". The wording is the judge's. The list can have people
  whom the draft leaves out, such as 3 for "1 to 6 except 3", or 2(c) for "2(a & b)".
- A point's paragraph is the nearest line above that begins as "2. " does. So it gives the one
  before for "2.Defendant", or if a no-break space or a line's end follows the stop, and it gives 88
  if "Gat No. 88." wraps before the figure.
- If two orders are about one death, "that wasn't recorded until …" may give the later one's date.
- A quoted number that's spelt out in words, such as "twenty-one", may break across two lines.
- Lifelines has one mark for each party, for how things stand today. So a closing that has been
  superseded, or followed by a striking out, isn't marked.

### When you leave your work in the browser

- A half-typed form isn't saved, so the browser asks before a reload would lose it. If the browser
  is killed, a draft may lose its last minute of typing.
- If the browser's storage is full, a change stays on the page but isn't called saved. A notice says
  to download a backup, and stays until the change has been stored with a later one. If it was
  another tab that made room, this one stores nothing more, so a backup is the only way to keep its
  work.
- If the saved cases are damaged, the page opens none of them. The next case that's added ends the
  warning, and may overwrite a lost case's draft.

## Working on it

    stet run --watch    # serves the page, and rebuilds it as you edit
    stet test           # some of the tests need Chromium
    stet prove

| In site/src | What's there |
|-|-|
| rules/ | Numbers, the register, the heading, the check and what's outstanding |
| reading/ | From a draft's text to its references |
| review/, output/ | The findings in words, and the documents that leave the page |
| forms/ | From what's typed or pasted to a change that can be saved |
| views/ | What's drawn. The state is in desk.stet, drafting.stet and calendar.stet |

Every change to a case goes through `change` in desk.stet, apart from Undo and Redo. It asks
whatever forms/questions.stet raises, and then saves.

Each file in reading/ imports only those before it here, so read them in this order. Start from the
last to see how they fit together.

| In reading/ | What they read |
|-|-|
| tokens | The text, as words, figures and marks |
| numerals, places, titles, joiners | One number, an heir's label, "defendant", and "and" or "to" |
| quantities, endings | Figures that aren't parties, and "onwards" or "and others" |
| article, letters, labels | Whether a letter is an heir's, and then one party's whole number |
| remarks, asides, blank_lines | What a list goes on after |
| spans | A whole list |
| initials, markers, names | "D2", a "No." with no title, and a party's name |
| references | Every reference in a draft |

Each claim is beside the code that it's about, and those about the whole page are in app.stet.
`stet prove --list-claims` lists them. Longer definitions are in rules/numbering.stet,
rules/memo_wording.stet and review/showing.stet. Those, and plain models such as the one in
review/successions.tests, are written apart from the code on purpose. So change both when a rule
changes, and don't let them share code or lists of words.

A new test goes beside the file whose rule it's about. So a wording that's misread belongs in
reading/, a point's words in review/, and anything that needs the page in views/.
review/drafts.tests and review/ranges.tests generate whole drafts, which cross many of the reading
rules. Tests share helpers only through these files:

| File | What it gives |
|-|-|
| rules/fixtures.tests | Numbers, people, orders such as `cancel`, small cases, and `today` |
| rules/drawn_cases.tests | Generated cases, each with a plain list of its people |
| review/checking.tests | `reviewed`, which checks a draft, and short forms of its answer |
| reading/meanings.tests | `meaning`, which shows just the numbers that were read |
| reading/drawn_lists.tests | The parts of a generated list |
| steps.tests | Steps and questions for a test of the page |

The page uses Stet's look, icons, dialogs, menus, tabs, toasts, tooltips, combobox, file button and
undo. These parts were left:

- extra/tree_view and extra/data_table, since a heading is a document whose lines never fold or
  sort.
- extra/code_view's field, since it doesn't wrap lines and has only one kind of mark.
- extra/diff_view, since a court wants each amendment as a dated remark, and not as a comparison.
- extra/panes, since the columns scroll with the page, and stack on a phone.
- extra/sortable, since a row's place is its number, which a stray drag shouldn't change. A line can
  be inserted above another instead.
- The browser's date field, since it puts the month first on a computer set to American English.
