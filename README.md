# Amended List of Parties

A court typist's form for a case that outlasts its parties. Enter the original parties and each
dated order. The page keeps everyone's number, builds the heading for any date, and checks a pasted
draft for references that the judge should see. It runs in the browser and sends nothing anywhere.

It's written in Stet, whose pages are experimental. It has only been tried in Chromium, and its
RTF files haven't been opened in Word itself.

## Using it

The first visit opens a made-up partition suit. Press **New case** for your own, where a whole list
of parties can be pasted into a name field, as "Pasting a list" says. Dates are typed with the day
first.

- **As on** sets the date for everything below it. Type one, or drag the timeline.
- **Heading and orders** has the memo of parties, to copy, print or download for Word (as RTF).
  Record an order that adds a party, strikes one out, records a death, substitutes heirs, closes a
  death without heirs, appoints a minor's guardian or declares a minor major. An order's menu
  corrects or cancels it, and restores or deletes one that's cancelled.
- **Check a draft** marks each reference as you type, and makes a note for the judge.
- **Lifelines** charts who was on record when.
- **Cases** switches between cases and downloads backups. Cases are kept only in this browser.

A half-typed form isn't saved, so the browser asks before a reload would lose it. If the browser is
killed, a draft may lose its last minute of typing. If the saved cases are damaged, the page opens
none of them, and the next case that's added ends the warning and may overwrite a lost case's draft.
So keep backups. If the browser's storage is full, a change stays on the page but isn't called
saved. A notice says to download a backup, and stays until the change has been stored with a later
one. That's only tested. If it was another tab that made room, this one stores nothing more, so a
backup is the only way to keep its work.

## The rules, and how far they're checked

A case's *register* is its original parties and its orders. A party is *gone* once an order has
recorded their death or struck them out.

The proofs are about the register and what's worked out from it. **For every rule below, these are
only tested:**

- turning what's typed into an order, and the numbers, choices and notices that a form shows;
- finding the references in a draft, and reading their numbers;
- what the page draws, prints, copies and downloads, and how it writes a number or a date;
- the words of questions, refusals and points, unless a rule says otherwise;
- saving, backups, and what Undo and Redo put back;
- that no draft or case makes the page hang, or stop with an error.

**A number is never reused.** This is proved:

- No two people in a case share a number, counting those who are gone or in cancelled orders.
- Anyone who's added gets the number after the highest ever given on their side.
- Recording an order leaves all earlier entries as they were.
- Once a case has had an order, correcting or cancelling keeps every number.
- Deleting an order retires its numbers, which nobody then gets.

The compiler checks that only the two forms and an order's menu use the code that saves these
changes. A saved case or a backup that gives a number twice, or gives a retired one, is refused.

Two things do free numbers, so that a typing slip can be put right. The original list can be retyped
until the first order is recorded. And Undo goes back to before an entry was typed. Both are only
tested. **Undo is lost** when you reload or open another case, or when another tab changes any case.
**A number then stays used up,** even if its order is cancelled and deleted.

**Undo and Redo never change a case without saying so,** on any screen, and they leave the draft
alone. The message says which was done, and gives the caption and date of the order or the filing.
After Undo, it says that Redo brings the change back. It's proved that they show a message whenever
they put a case back. Its words are only tested.

**Only a cancelled order is ever deleted, and only the one that you said yes to.** The question
gives its caption, date and summary. The order leaves the list, the count under Cases and later
backups, with its note and the names that it brought. Only Undo brings it back, and Redo doesn't ask
again. This is proved:

- "Delete…" deletes nothing without a yes.
- The order is deleted if it's cancelled, unless another tab has changed it, or has deleted or
  brought back another order. Otherwise the case stays as it was.
- The other orders stay as they were, in their sequence, and still make sense.
- On every date, the heading has the same lines as before, and the same things are outstanding.

That the yes is for the order which the question showed is only tested. So is that a draft's marks
stay the same.

**Once a case has had an order, no correction changes the name beside a number until you confirm.**
The question gives each such number with its old and new names. Going back saves nothing and keeps
the form as it was typed. Undo and Redo don't ask. It's proved that the check on names stops every
unconfirmed change of name and nothing else, and that only a yes confirms one. That saving goes
through that check, and that the yes is for the names that were shown, are only tested.

**A second date of death isn't saved until you confirm.** Saving asks if a newly typed date of death
differs from one in another uncancelled order about that party, and gives both dates and that
order's. Going back saves nothing and keeps the form. After a yes, a heading shows the date from
its latest order that gives one. Restoring, Undo and Redo don't ask, but correcting the date in a
cancelled order does. It's proved that the check on dates stops every such date that wasn't
confirmed and nothing else, and that only a yes confirms one. That saving goes through that check,
and that the yes is for the dates that were shown, are only tested.

**Successors are numbered beneath the one they replace,** as 2(a) and then 2(a)(i). It's proved that
each heir takes the next place directly beneath the deceased, and that nobody else is beneath
anyone. It's also proved that a heading lists an heir only if it shows the one they replace as dead.

**Every representative was a living party on record when named.** A representative is someone who's
already a party, on either side, and is named to stand for one who has died. This is proved, after
any order, correction, cancelling or restoring:

- A substitution has at least one new heir or representative.
- Naming a representative never gives, frees or changes a number.
- They're living and on record by the orders before that one. One day's orders count as typed.
- They aren't the deceased, or already that party's heir or representative.
- A dead party who has had an heir or a representative can't be struck out.

**A death is closed only for a party on record, or a dead one who's outstanding.** Closing settles a
death without heirs, because it has abated or substitution is dispensed with. The order also records
the death, if none has. A later substitution supersedes it from then on, and the party can still be
struck out. It's proved that a death can't be closed while an earlier closing stands, or while the
party has an heir or representative who isn't struck out. That this agrees with the list of what's
outstanding is only tested.

**A heading reflects only the orders made by its date.** This is proved:

- It lists just the people brought on record by then. Each is there once, on their own side and in
  the order of their numbers, with heirs after the one they replace, to any number of generations.
- Each line has the name and particulars that its order gives.
- Someone is shown as gone if an order made by the date says so, and not otherwise. Later or
  cancelled orders make no difference.
- A living minor has the guardian whom the latest order appoints, whichever was typed first.
- Each line has the dated remarks that its orders call for, and no others. That includes closings,
  and representatives, who are noted on their own line and on the dead party's.
- The paragraphs that are made for copying or for Word have all of those lines and remarks.

The sides' titles, and how a list of representatives is written, are only tested.

**Any reference that includes a deceased or removed party is flagged, if it's read in full.** A list
that's only partly read can pass as in order. "What the check reads" has the limits. That a list
goes on after a remark or a party's name is only tested. Once a reference has been read, this is
proved:

- A range such as "two to five", "2(a) to (c)" or "2(b)(ii) to 4" includes its ends, all who stand
  between them in a heading, and all who are numbered beneath either end. It includes nobody else.
- A numbered reference to a dead party also reaches their representatives, and all who are beneath
  those, through any number of later deaths. It reaches nobody else.
- Everyone whom it includes or reaches, and who's gone by the date, is given by number and name in a
  point for the judge and in the note. That's so even if they're represented or the death is closed.
  Nobody else is reported as gone.
- It's flagged if it includes someone who's gone, someone who had died by the date though the order
  came later, or a minor with no guardian or a dead one.
- It's flagged if a range runs backwards, or if a number that's written couldn't be checked, was
  never given, or isn't a party's on that date. So is a range that passes over an added party whose
  order was deleted.
- It's in order if there's none of that, and it includes nobody who joined later or whose order was
  cancelled or deleted. So being a representative never flags anyone.
- Every flagged reference has a point that quotes it, however many there are. Only general ones such
  as "the defendants" may share a point. The note has every point, with all of its sentences.
- The marked copy is the whole draft, and where references overlap, the more serious mark shows.

These are only tested:

- A point gives every other reason for its flag too, such as a minor with no guardian in a range
  that also has a dead party.
- Anyone else who isn't yet or never was a party is flagged inside a range, or as the 3 of "3
  onwards".
- Among those reached through a representative, a minor with no guardian or a dead one is reported,
  and the living are in "Those who remain".
- The paragraph numbers, the tally and the order of the points.

**What's outstanding on a date depends only on the uncancelled orders made by then.** That's proved.
That the list has these people, and no others, is only tested:

- A dead party is outstanding while they have no heir or representative who isn't struck out, unless
  a closing stands. The points then say that no legal representative is on record, and so does the
  chart of lifelines. An heir or representative who has died is outstanding in their own right.
- A minor is outstanding while they have no guardian, or a dead one.

**A guardian is only a name,** and counts as dead from the first order that records the death of a
party with that name, apart from capitals and spacing. That order may be a substitution or a
closing. The minor is flagged until a new guardian is appointed, or they're declared major or are
gone. The heading stays as the orders have it. **A guardian's death is missed if they aren't a
party, or are spelt otherwise,** even by a "Smt.". It's also missed if they were named on a date
after a namesake's death was recorded. It's proved that the check finds the minors whom this rule
describes, and no others. Comparing the names, finding the date on which a guardian was named, and
the guardian's number are only tested.

**The check never changes a word of the draft.** The compiler checks that a draft is set only by the
typing box, by Clear with its "Put it back", and by adding a case. What each of those puts there is
only tested.

**The orders make sense in the order of their dates.** So nobody can be struck out before they
joined, or succeeded after they were struck out. It's proved that a new order is accepted if it
makes sense on its date, leaves the later ones making sense, and needs no number past 9,999, and
that no other is. The same goes for a correction that keeps the order's kind, party and numbers. So
adding a forgotten heir is refused if a later closing relies on there being none.

## What the check reads

It reads English: "defendants two to five", "Deft. Nos. 1, 3 & 4", "the 2nd defendant", "D2–D5",
"D.3", "2(a) to (c)", "2/1", and parties' full names. It passes over exhibits such as "Ex. D2", and
an exhibit, a witness, a section or a sum such as "Rs.500" leaves the reference before it as it was.
It also flags a number that isn't a party's on that date, a backwards range, a minor with no
guardian or a dead one, and someone who had died by the date though the order came later.

- A list of numbers or ordinals goes on after a comma, "and", "&", "or", "nor", "also", "so also",
  "as well as", "along with", "alongwith" and "together with". Heirs' letters may be run together,
  as in "2(a)(b)(c)", "2A/B" or "2A/2B".
- A range's ends may be in different styles, as in "the 3rd defendant to No. 6".
- A list or a range goes on after remarks in brackets, which may be of any length and have brackets
  of their own, as in "3 (guardian of 2(c)) to 6". A reference inside one is checked by itself.
- It also goes on after any party's name between commas, if the check finds that name, as in "7, the
  State of Maharashtra, and 4". Anyone else's name has to be all in capitalized words.
- A list is flagged as unreadable if it goes on to a blank such as "___" or "...", to a number such
  as "IV", "(4)" or "2.1", or past a blank line. So are "3 to the last" and "3 to 6th defendants". A
  figure that begins a line as "4. Costs" does is a paragraph's, after a blank line or a bare title.
- "2.1" is never read as 2(a), and "D2.1" is flagged as unreadable too. "Defendants 2/3" is read as
  2(c), and not as two people.
- In a list, a number after "and", "&", "or" or "nor" is a party whatever word follows, even in
  "defendant 3 and two acres" or "and one Ram Lal". A date, a percentage or a sum never is, as in
  "4.05.2020", "4th March", "4 per cent", "50,000", "5 lakh" or "500 rupees". A figure that only
  might be one is still a party, as in "and 4 May" with no year, or "and 5000".
- "And others", "and another" and "and two others", with any number, take in the whole side. So do
  "along with two others", "and the others", "and several others" and "et al".
- A "No." or "Nos." outside any list begins a reference if it's straight after a comma, a semicolon,
  "and", "but" or "while". It's to the side of the last numbered reference, unless a blank line or
  the "No." of something else, such as "Gat No. 88", has come between them.
- A suit has no respondents, so "Respondent No.4", "R4" and "R3 to R6" are flagged as numbers that
  couldn't be checked. "Ex.R4" and rules such as "O.22 R.4" are passed over.
- A name that was typed or saved with "s/o", "son of", "aged 45" or the like in it stays as it is in
  the heading, and is found by the part before those words. "Pasting a list" has them all. It's
  also found without a number, a common honorific or a bracket before it, without "c/o", "through",
  "since" or a spaced dash after it, and by an alias that follows "alias", "@" or "urf". "Sita, Ram"
  is read as one person and as two.
- A figure may follow an heir's letter, as in "2A to C 15 days". But in "2A and D 4", a side's
  initial begins a party's number unless the figure reads as a quantity, and "D 4 copies" is read
  in both ways. "B-15" and "s/o" aren't heirs.
- After a long dash (— or –), a small "a" with a space and a word after it is the English word,
  unless that word goes on with a list or range. So "2—a farmer—" and "2—a 60-year-old" are
  defendant 2, and so is "2–a shall pay". A list goes on after the remark's closing dash. **A hyphen
  still gives the heir, so "2-a farmer" passes as 2(a),** and so does a capital, as in "2—A farmer".
- A dash after an heir's letter begins a range, as in "2-A – 2-C" or "2A-4". If the letter repeats
  the list's own initial, as in "A2-A-4", it's read as appellants 2 to 4, which takes in more.
- "The defendants" includes the whole side, so it gets a milder flag once anyone on it is gone. So
  does "the defendants one last opportunity", "two more weeks" or "one-sixth".
- Where words could be read two ways, it prefers a needless flag. "Sold by D2 to D5" is taken as a
  range, and "the heirs of defendant 2" is flagged. A letter and a spaced figure may be taken for an
  heir, as in "defendant 2A, S. 6" or "defendant 2(a) and D. 3".

Where a numbered reference includes someone who's gone, "Those who remain" lists the rest, and its
**Copy** button puts those words on the clipboard. **It only tells who's on record, and the sentence
may rightly be about the dead,** as in "notice to the LRs of defendant No.2". The wording is the
judge's. A reference with "and others", in any of its forms, has no such list on the page or in the
note, since nobody knows who was meant. The list can have people whom the draft leaves out, such as
3 for "1 to 6 except 3", or 2(c) for "2(a & b)". All this is only tested, and the notice that a
browser refused to copy was only tried by hand.

Every reference that it did read is marked, so read the unmarked words yourself. A list that's only
partly read can have a green mark on that part. It still doesn't follow:

- "he", "the parties", part of a name, "or others", "with others", "and the rest" or "etc.";
- "3 to and including 6", "3 / 4 / 5", "3 and onwards", or the 4 of "the 4 to 6th defendant";
- a word that's split at a line's end or run into the next, as in "DefendantNo.4" or "i.e.D5", or
  the short forms "d-4", "d.4", "Ds 3 to 6" and "D.No.4";
- "D3" or "RR 2 to 4" in an appeal, or the titles "Respt.", "Opponent" and "Applicant";
- a name that a blank line splits, a name of one word in small letters, as in "the tahsildar", or
  "Patil and Sons" for "Patil & Sons";
- a name that was entered with "also known as", "a.k.a." or "wd/o", unless the draft has all of it,
  or an alias that was pasted after a comma, which goes into the particulars;
- a quantity that isn't among the words it knows, so "the defendants one room" is defendant 1;
- a bare "A" or "I" that's an heir's, as in "defendants 2A to I", or an heir's D, P or R before a
  quantity that it doesn't know, as in "defendants 3A to D 1 room each";
- a list or a range after a remark in small letters with no brackets, as in "defendants 1, s/o Ram,
  and 4", "3, the purchaser, to 6", "the 5th, the purchaser, and the 6th defendant", "3—the
  purchaser—and 5" or "3—a sister, and 5", or after such a name that's no party's, as in "6, Bank of
  India, and 4";
- a number in another style in the middle of a list, so "Defendants 3, Fourth, and 5" passes as in
  order;
- a list with only semicolons after a singular title, so "Defendant No.1; 3; 4" passes as in order;
- a list after both a name and an address, as in "defendants 3, Kamala Deshmukh, Nimbhore, and 5";
- a range with a bare name between two titles, as in "defendant 3 Devi Bai to defendant 6", one that
  a page's footer interrupts, or a backwards one with two titles, as in "defendant 6 to defendant 3";
- a clause's letter straight after a number, so "defendant 2 (a) shall vacate" is 2(a);
- a party who could be one more exhibit, as in "give Ex. D1 to D5" or "Exs. P1 and P2, D4 has
  signed";
- a number that's cut off from its list and has no "No.", as in "defendant 3 is served and 4 is
  not", "defendant 3 and the 4th" or "the 3rd defendant nor the 4th";
- any other "No.", as in "No. 4 is absent" at the start of a sentence, "against No. 4", or "he has
  not come, nor No. 4". "Against No. 4" looks like the "No." of something else, so those after it
  aren't followed either;
- a bare number or "No." in brackets inside a list, as in "defendants 1 (and 4) and 3" or "3
  (guardian of 2(a) and 2(b)) and 6", though it's under the list's mark;
- after a singular title, a number that looks like a quantity and has no "and", "&", "or" or "nor"
  before it, as in "defendant 1 together with 4 share the well".

## Pasting a list

A list that's pasted into a blank line of a form fills a row for each person. A line's number is a
figure followed by a full stop, a bracket or a tab. A space alone isn't enough, since "4 Devi Bai"
can't be told from "12 Temple Road". Nor is a colon or a dash, and a date or a measure such as "2.5
acres" is no number. So in the original list, "4 Devi Bai", "4: Devi Bai" or "4 - Devi Bai" may
become defendant 3, with the 4 in her name. A colon or a dash after a closed number goes with it, as
in "(4): Devi Bai" or "3(a) - Gita Bai". In a numbered list, a line without a number goes on with
the address above it, so a "3 Devi Bai" there joins defendant 2's particulars with no question. If a
number is alone on its line, the name is on the next.

**A pasted name ends at the end of its line or at a tab,** or sooner at a comma, "s/o", "d/o", "w/o"
or "r/o". It also ends before "son of", "daughter of", "wife of", "widow of" and "resident of", and
before "age" or "aged" if a figure or "about" comes next, whatever punctuation is between. These are
whole words, in any capitals. They don't count at the start of a name, even after "The" or "Smt.",
so "Widow of Ram Lal" is kept whole. They do count if they run on into the next line or column, so
"Home for the Aged" above "12 Temple Road" ends before "Aged". The rest goes into the particulars,
so no word is lost but the numbers. **A long name that wraps onto a second line is cut short,**
so mend it in the form. All this is only tested.

One row of a table that's pasted into a name is split in the same way. So is a paste that replaces
the whole name of someone already on the form, and then the rest is added to their particulars.
Any other single line with no number to check goes into the field as it is, and so does a paste
into part of a name. Move any address out of such a name, or a draft may not find it.

**In the original list, a paste is refused if anyone would get a number other than the one beside
them,** or if a line is an heir's, such as "2(a). Gita", or "(a) Gita" beneath a number. Nothing is
filled in, and the form quotes the first such line. That goes for a single line too, and for a paste
into a name that's in use. A number may have a title, as in "D4." or "No. 4.", so an address that
begins "No. 12." has to be joined to the line above. This is only tested. Inserting or removing a
line afterwards renumbers those below it, as the form shows.

In the form for an order, people with plain figures get the next free numbers, whatever the figures
are. So once 7 is used up, "7. Gita Bai" becomes 8 with no warning. A doubtful figure, such as one
of four digits, one with a title or one in a list whose first line has no number, stays in the text,
even with a tab after it. Delete it from a name, or it will be in the heading. The form for adding
parties refuses a line with a whole heir's number, as the original list does.

### Pasting heirs

**An heir who's pasted with an heir's number gets that number on the form, or nothing is filled
in.** The form then quotes the first such line and gives the number that was due, or asks for the
party if none is chosen yet. A paste that's accepted loses no word but the numbers. Both rules are
only tested, on examples and on generated lists that are followed to the register and a draft.

- A line has an heir's number if it begins with one that's closed by a full stop, a bracket or a
  tab. It may be whole, as a draft would write it: "3(a)", "3A", "3-A", "3/1", "D3(a)" or "Defendant
  No. 3(a)". It may be the last part alone, as in "(a)", "a)", "a." or "(ii)".
- "3. (a)" is 3(a), and so is a "3(a)" that follows a table's own serial number. "(2)" is a plain
  figure, except among heirs whom the heading numbers in that way, as 2(b)(i)(2).
- Such a line begins an heir, and its number is left out of the name. If the first line has a number
  of any kind, a line without one goes on with the heir above. Otherwise each line is an heir.
- A single line is checked too, and so is a paste over a whole name, also in a correction. A row
  that's in use holds one heir, so a paste that goes on to a second heir's number is refused there.
  A paste into part of a name is checked in the same way, but goes in as it is, number and all.

These are its limits:

- "3/1 Gita" and "3A Gita", with only a space, a colon or a dash, aren't taken as numbers, since
  "12/1 Temple Road" is an address. Nor is one that a draft couldn't use, such as "3(iv)" or an heir
  after the 99th. Nor is one after a bullet, or in the middle of a line. Such a line stays in a
  name, or goes on with the heir above, and isn't checked. In a list, "3.1 Gita" has the plain
  figure 3, and leaves the 1.
- A capital and a full stop, as in "A. Rohan", is an initial, even in a list that's lettered A., B.
  and C. "p.o. Wadgaon" has no number either.
- Any other line that begins as a number does is taken for one, such as "12/1. Temple Road" or
  "(M)". Join it to the line above, and paste again.
- A single line with a plain figure, such as "1. Gita", goes into the name as it is.
- Numbers are checked as they're pasted. Choosing another party afterwards, or inserting or removing
  a line above, renumbers the heirs, as the form shows.
- Typed and saved names stay as they are, so correct one that has a number in it by hand.

## Other limits

- A point's paragraph is the nearest line above that begins as "2. " does. So it gives the one
  before for "2.Defendant", or if a no-break space or a line's end follows the stop, and it gives 88
  if "Gat No. 88." wraps before the figure.
- If two orders are about one death, "that wasn't recorded until …" may give the later one's date.
- Someone who's pasted as "aged 9, minor" isn't treated as a minor until the box is ticked.
- Appointing a guardian makes any party a minor in the heading, with no question.
- A date of death before the filing isn't queried.
- Typing "D2" as an order's party and pressing Enter picks 2(a) if 2 can't have that order, so check
  the name that shows.
- Three messages at once can cover a form's Save button, until one goes or is dismissed.
- A very large case is slow. With 1,700 parties and a draft of 40 paragraphs that each cover a whole
  side, a keystroke takes about 3 seconds.

## Choices where the brief is silent

- Numbers are given in the order that entries are typed. An old addition that's typed in late takes
  the next free number and moves nobody, so enter additions oldest first.
- A death shows in the heading from the date of the order that records it.
- The dead and the struck out stay in the heading, with a remark in red.
- An order can't be dated after today.
- A party's heirs are those directly beneath them, so 2(b)(i) can be named to represent 2.
- Who is living goes by the dates of the orders. So a representative stands even if a later order
  says that they had already died, and a draft is told of that death as it is of an heir's.
- A reference by name, or to "the defendants", names a dead party's representatives but doesn't
  follow them.
- The sentence about a dead party names all their heirs and representatives while any isn't struck
  out. In a numbered reference, each who is has a sentence of their own.
- The form points out a new heir's namesake who is living and on record on the order's date. The
  names have to be the same, capitals included, once extra spaces are dropped.
- Lifelines has one mark for each party, for how things stand today. So a closing that has been
  superseded, or followed by a striking out, isn't marked.
- Of a deleted order, a case and its backups keep only the bare numbers that it gave, and its
  position in the register. A draft that uses such a number is told that there's no such party, even
  inside a range.
- Deleting a case's only order doesn't free the original list to be retyped.
- A cancelled order about someone whose own order has been deleted stays listed, with their number
  but no name, and can't be restored.
- If another tab deletes any order of the case, or undoes a deletion, an open correction or
  "Delete…" question is refused, and has to be begun again.
- A party's number stays on one line in the points, the note, the heading's remarks and Outstanding,
  unless it's wider than the line. That's only tested. A quoted number that's spelt out in words,
  such as "twenty-one", may still break.

## Working on it

    stet run --watch    # serves it at http://127.0.0.1:8080, with Node 22.15 or later
    stet test           # some of the tests need Chromium
    stet prove

| In site/src | |
|-|-|
| rules/ | Numbers, the register, the heading, the check and what's outstanding |
| reading/ | From a draft's text to its references |
| review/, output/ | The findings in words, and the documents that leave the page |
| forms/ | From what's typed to a change in the register |
| views/ | What's drawn. The state is in desk.stet, drafting.stet and calendar.stet |

Each claim is beside the code that it's about, and those about the whole page are in app.stet.
`stet prove --list-claims` lists them. Longer definitions are in rules/numbering.stet,
rules/memo_wording.stet and review/showing.stet. They're written apart from the code on purpose, so
change both when a rule changes. rules/drawn_cases.tests generates cases for any test that needs
one, and review/successions.tests has a plain model of representatives and closings.

It uses Stet's look, icons, dialogs, menus, tabs, toasts, tooltips, combobox, file button and undo.
These parts were left:

- extra/tree_view and extra/data_table, since a heading is a document whose lines never fold or
  sort.
- extra/code_view's field, since it doesn't wrap lines and has only one kind of mark.
- extra/diff_view, since a court wants each amendment as a dated remark, and not as a comparison.
- extra/panes, since the columns scroll with the page, and stack on a phone.
- extra/sortable, since a row's place is its number, which a stray drag shouldn't change. A line can
  be inserted above another instead.
- The browser's date field, since it puts the month first on a computer set to American English.
