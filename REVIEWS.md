# Reviews

## 9 January 2027, at 1147484

I read the code, tried about 300 wordings of a reference, and drove the built page in Chromium. That
covered correcting, cancelling, deleting and undoing orders, representatives, pasting, printing,
line breaks from 320 to 1280 pixels, two tabs, full and damaged storage, and backups that were cut
short, edited or opened twice. No proved rule broke. With 805 parties and a draft of 100 paragraphs
nothing took 4 seconds, and nor did it with 149 cases. I didn't open an RTF file in Word, or kill
the browser.

Each input below starts from the example suit, as on today. There, defendant 4 has been struck out
and defendant 5 has died.

### Bugs

**1. A range or list passes as in order if a remark in it has an heir's number, or other brackets.**

| Draft | The page says | Marked green |
|-|-|-|
| Defendants 3 (guardian of 2(c)) to 6 shall pay. | 1 is in order | "Defendants 3" |
| Defendants 1 (through defendant 2(a)), 4 and 5 shall pay. | 2 are in order | "Defendants 1", "defendant 2(a)" |

Each should be flagged for defendants 4 and 5. SPEC.md flags them "even inside a range", and
README.md says that a remark in brackets may follow a range's first end. There's no point for the
judge. "Defendants 3 (guardian of Anil) to 6" is rightly flagged.

**2. So does a list that gives a party's own name, if it's a name such as the bank's.** "Defendant
Nos. 6, Devgaon Farmers' Co-operative Bank, and 5 shall pay." gives "2 references checked: 2 are in
order", with the 5 unmarked. It should be flagged for defendant 5, as "Defendant Nos. 3, Kamala
Deshmukh, and 5" is. "Defendant Nos. 6, Bank of India, and 4" passes too.

**3. So do three wordings that aren't among README.md's limits.** Each should be flagged for
defendants 4 and 5, or as unreadable. Each gives "1 is in order", with the mark ending at the 3.

- "Defendants 3 to and including 6 shall pay."
- "Defendant Nos. 3 / 4 / 5 shall pay."
- "Defendants 3 and onwards shall pay."

**4. A point can send the judge to the wrong paragraph.** It should give the paragraph that the
reference is in, or none. Here ⏎ is the end of a line.

| Draft | Right | The point says |
|-|-|-|
| 1. Heard counsel.⏎⏎2.Defendant 4 shall pay. | 2 | Paragraph 1 |
| The same, with a no-break space or ⏎ after the "2." | 2 | Paragraph 1 |
| 7. The land is Gat No.⏎88. Defendant 4 shall pay. | 7 | Paragraph 88 |

### For the owner to decide

README.md names most of these, or they look deliberate. I tried each, and each could hurt.

1. **Should a half-read list be green?** These are all "in order", with no point:
   - "Defendant Nos.1 and 3 are present. Nos.4 and 5 are absent."
   - "Defendants 1, s/o Tukaram, and 5", and "Defendants 1 and 3 etc."
   - "Defendants 3, the purchaser, to 6", and "The 5th, the purchaser, and the 6th defendant".
     README.md both allows a remark between commas there, and rules out one in small letters.
   - "Defendant No. 6 to Defendant No. 3", though "Defendant No. 6 to No. 3" is flagged.
2. **Should words that only may be a party be flagged?** Nothing is marked in "Exs. P1 and P2, D5
   has signed", "Give Ex. D1 to D5" or "DefendantNo.5". In an appeal, "D3" and "RR 2 to 4" are
   unmarked too, though a suit flags "R4".
3. **Should a typing slip use up a number for good?** Add defendant 7 by mistake, cancel and delete
   the order, and reload. The court's real defendant 7 can now only be entered as 8. Pasting
   "7. Gita Bai" and "8. Hari Rao" makes them 8 and 9 with no warning, so a draft's "defendant 8" is
   then checked against the wrong person. Only Undo frees the 7, and it's lost on a reload, on
   opening another case, or when another tab changes any case.
4. **Should a guardian's death be missed over an honorific?** Appoint "Smt. Rekha Patil" for
   2(b)(ii), and record the death of 2(b)(i), Rekha Patil. "Defendant 2(b)(ii) shall pay." is in
   order, and the child isn't outstanding.
5. **Should a pasted line that lacks its full stop be queried?** In a new case, "1. Bhim⏎2.
   Chandan⏎3 Devi Bai" gives two defendants, with Devi Bai in Chandan's particulars.
6. **Should "D2" pick someone else?** In "Record a death", type D2, who's already dead, and press
   Enter. It picks 2(a), his living widow. Her name does show in the field.
7. **Should a death before the filing be queried?** A party added in 2025 can be saved as "Died on
   01.04.1925".
8. **Should damage lose every case?** With the saved text cut short, no case is offered but the
   example. The next case that's added ends the warning, and overwrites a lost case's draft.
9. **Should a tab recover once there's room?** If storage is full, and a second tab then deletes a
   case to make room, the first tab stores nothing more. Its notice stays, so a backup is the only
   way to keep its work.

## 9 January 2027, a second review, at 0b0521f

I read the code and drove the built page in Chromium, looking where the first review hadn't. These
held:

- Saved cases and orders outlasted a killed browser. Undo didn't erase another tab's order after
  this tab had been frozen, or left and reached again by Back.
- A note of nine pages printed, in dark mode too. An RTF heading with Devanagari, braces and an
  emoji decoded to the copied text. I had no Word to open it in.
- Nothing was wrong with "R3 to R6" in appeals and petitions, Lifelines after a superseded closing,
  three time zones, or typing Devanagari into the middle of a draft.
- No proved rule broke, and none of 3,000 random drafts stopped the page or lost a character.
- With 1,701 parties and 300 orders, a draft of 40 paragraphs that each cover a whole side took 11
  seconds to check, and then 3 for each keystroke. Saving an order took 1.

Each input starts from the example suit, as on today. There, plaintiff 1 and defendants 2, 2(b) and
5 have died, and defendant 4 has been struck out. Here ⏎ is the end of a line.

### Bugs

**1. A dead party passes as in order if a dash and the word "a" follow the number.** "Defendant
No.2—a farmer—shall pay." gives "1 is in order", with "Defendant No.2—a" marked green. It should be
flagged for defendant 2, as it is with spaces round the dashes. SPEC.md flags any reference to the
dead, and README.md prefers a needless flag where words could be read two ways. "Plaintiff No.1—a
widow—is heard." passes too, and so do an en dash and "D2—a farmer".

**2. An heir's letter is lost if a figure or a slash comes next.** All but the last of these include
the dead 2(b), and should be flagged for him. "2A to C fifteen days' time" rightly is.

| Draft | The page says |
|-|-|
| Give defendants 2A to C 15 days' time. | 1 is in order, with only "defendants 2A" marked |
| Give defendants 2A and B 15 days' time. | The same |
| Defendants 2A/B shall pay. | The same |
| Give defendant 2-A 15 days' time. | It quotes "defendant 2", and reports him as dead |

The last should be in order, since 2(a) is living. Its "Those who remain" offers four people for
that one.

**3. The note can give the wrong date for when a death was recorded.** Record the death of defendant
3 by an order of 01.02.2025, with no date of death. Substitute an heir on 01.06.2026, giving the
date of death as 10.01.2025. Check "Defendant 3 shall pay." as on 20.01.2025. The point and the note
say "died on 10.01.2025, though that wasn't recorded until 01.06.2026". It should be 01.02.2025,
when the page's own heading says "death recorded by order dated 01.02.2025".

It also happens when an old order is typed in late. Record the death of defendant 2 on 21.03.2004,
by an order of 15.04.2004. As on 01.04.2004, "Defendant 2" says "until 10.06.2004", not 15.04.2004.

**4. A dead party's full name or alias can go unread.** README.md says that a party is found by
their full name and "by any alias". Each of these should be flagged once that party's death is
recorded, and gives "No reference to a party was found".

| The party | Draft |
|-|-|
| Typed as "Devi Bai also known as Devamma" | "Devi Bai", or "Devamma" |
| Typed as "Gita Rao a.k.a. Gitamma" | "Gita Rao" |
| Pasted in a list as "Ram Lal, alias Ramu Patil", though it's found if typed | "Ramu Patil" |
| Defendant 5, at a line's end in a double-spaced draft | "Yusuf⏎⏎Shaikh" |

**5. Two more wordings miss the dead,** and aren't among README.md's limits. "The 4 to 6th defendant
shall pay." is in order, with only "6th defendant" marked, though README.md flags "3 to 6th
defendants". "The purchaser, i.e.D5, shall pay." has no mark, though "i.e., D5" is flagged.

### For the owner to decide

These look deliberate, or README.md names them. I tried each, and each could hurt.

1. **Should Undo say what it undid?** Record the death of defendant 3, go to "Check a draft", press
   Clear, and then press Undo to get the draft back. The draft stays empty, and the death is taken
   out of the case with no message. "Defendant 3 shall pay." is then in order, and a reload loses
   the order for good.
2. **Should "Those who remain" list people whom the draft leaves out?** For "Defendant Nos. 1 to 6
   except 3 shall pay." it offers defendant 3 to copy, and the point's quote stops before "except".
   For "Defendants 2(a & b)" it offers 2(c).
3. **Should a pasted minor be treated as one?** Paste a list of heirs with "(b) Rohan Patil, aged 9,
   minor". The heading calls him a minor, but the box isn't ticked. So he's in order with no
   guardian, isn't outstanding, and can't be declared major.
4. **Should a guardian make an adult a minor?** Appoint one for defendant 6, and with no question
   the bank is headed "minor, through guardian ad litem". An adult of unsound mind would be too.
5. **Should two dates of death be queried?** Substitute heirs for defendant 5, mistyping 27.01.2024
   as 27.01.2014. It's saved with no warning, and the heading now says that he died in 2014.
6. **Should a clause's letter pass as an heir's?** "Defendant No.2 (a) shall vacate, and (b) shall
   pay." is in order, as 2(a). It may as well mean the dead defendant 2.
7. **Should a range that a page's footer interrupts be green?** "Defendants 3 to⏎Page 2 of 5⏎6 shall
   pay." is in order.
8. **Should these be read?** Nothing is marked in "Issue notice to the tahsildar", though "yusuf
   shaikh" is flagged. Nor is "Sita Patil" for a dead "Sita Patil wd/o Shankar Patil", or "Patil and
   Sons" for "Patil & Sons". In a petition, nor are "Respt. No.5", "Opponent No.5" and "Applicant
   No.1".
