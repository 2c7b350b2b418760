# Reviews

## 9 January 2027, at 1147484

I read the code, tried about 300 wordings of a reference, and drove the built page in Chromium. That
covered correcting, cancelling, deleting and undoing orders, representatives, pasting, printing,
line breaks from 320 to 1280 pixels, two tabs, full and damaged storage, and backups that were cut
short, edited or opened twice. No proved rule broke. With 805 parties and a draft of 100 paragraphs
nothing took 4 seconds, and nor did it with 149 cases. I didn't open an RTF file in Word, or kill
the browser.

Each input below starts from the example suit, as on today. There, defendant 4 has been struck out
and defendant 5 has died.

### Bugs

**1. A range or list passes as in order if a remark in it has an heir's number, or other brackets.**

| Draft | The page says | Marked green |
|-|-|-|
| Defendants 3 (guardian of 2(c)) to 6 shall pay. | 1 is in order | "Defendants 3" |
| Defendants 1 (through defendant 2(a)), 4 and 5 shall pay. | 2 are in order | "Defendants 1", "defendant 2(a)" |

Each should be flagged for defendants 4 and 5. SPEC.md flags them "even inside a range", and
README.md says that a remark in brackets may follow a range's first end. There's no point for the
judge. "Defendants 3 (guardian of Anil) to 6" is rightly flagged.

**2. So does a list that gives a party's own name, if it's a name such as the bank's.** "Defendant
Nos. 6, Devgaon Farmers' Co-operative Bank, and 5 shall pay." gives "2 references checked: 2 are in
order", with the 5 unmarked. It should be flagged for defendant 5, as "Defendant Nos. 3, Kamala
Deshmukh, and 5" is. "Defendant Nos. 6, Bank of India, and 4" passes too.

**3. So do three wordings that aren't among README.md's limits.** Each should be flagged for
defendants 4 and 5, or as unreadable. Each gives "1 is in order", with the mark ending at the 3.

- "Defendants 3 to and including 6 shall pay."
- "Defendant Nos. 3 / 4 / 5 shall pay."
- "Defendants 3 and onwards shall pay."

**4. A point can send the judge to the wrong paragraph.** It should give the paragraph that the
reference is in, or none. Here ⏎ is the end of a line.

| Draft | Right | The point says |
|-|-|-|
| 1. Heard counsel.⏎⏎2.Defendant 4 shall pay. | 2 | Paragraph 1 |
| The same, with a no-break space or ⏎ after the "2." | 2 | Paragraph 1 |
| 7. The land is Gat No.⏎88. Defendant 4 shall pay. | 7 | Paragraph 88 |

### For the owner to decide

README.md names most of these, or they look deliberate. I tried each, and each could hurt.

1. **Should a half-read list be green?** These are all "in order", with no point:
   - "Defendant Nos.1 and 3 are present. Nos.4 and 5 are absent."
   - "Defendants 1, s/o Tukaram, and 5", and "Defendants 1 and 3 etc."
   - "Defendants 3, the purchaser, to 6", and "The 5th, the purchaser, and the 6th defendant".
     README.md both allows a remark between commas there, and rules out one in small letters.
   - "Defendant No. 6 to Defendant No. 3", though "Defendant No. 6 to No. 3" is flagged.
2. **Should words that only may be a party be flagged?** Nothing is marked in "Exs. P1 and P2, D5
   has signed", "Give Ex. D1 to D5" or "DefendantNo.5". In an appeal, "D3" and "RR 2 to 4" are
   unmarked too, though a suit flags "R4".
3. **Should a typing slip use up a number for good?** Add defendant 7 by mistake, cancel and delete
   the order, and reload. The court's real defendant 7 can now only be entered as 8. Pasting
   "7. Gita Bai" and "8. Hari Rao" makes them 8 and 9 with no warning, so a draft's "defendant 8" is
   then checked against the wrong person. Only Undo frees the 7, and it's lost on a reload, on
   opening another case, or when another tab changes any case.
4. **Should a guardian's death be missed over an honorific?** Appoint "Smt. Rekha Patil" for
   2(b)(ii), and record the death of 2(b)(i), Rekha Patil. "Defendant 2(b)(ii) shall pay." is in
   order, and the child isn't outstanding.
5. **Should a pasted line that lacks its full stop be queried?** In a new case, "1. Bhim⏎2.
   Chandan⏎3 Devi Bai" gives two defendants, with Devi Bai in Chandan's particulars.
6. **Should "D2" pick someone else?** In "Record a death", type D2, who's already dead, and press
   Enter. It picks 2(a), his living widow. Her name does show in the field.
7. **Should a death before the filing be queried?** A party added in 2025 can be saved as "Died on
   01.04.1925".
8. **Should damage lose every case?** With the saved text cut short, no case is offered but the
   example. The next case that's added ends the warning, and overwrites a lost case's draft.
9. **Should a tab recover once there's room?** If storage is full, and a second tab then deletes a
   case to make room, the first tab stores nothing more. Its notice stays, so a backup is the only
   way to keep its work.
