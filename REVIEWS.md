# Reviews

## 2027-01-08, at 38c33bd
I read the server and the page, and tried them in scenes and as the built program in Chromium. I found one small bug. No sealed text opened early, and nobody could change another reader's progress.

I tried:
- Labels, with a hidden tab, a hover, leaving before the screen had loaded, a browser in another time zone, the same words over several lines, an outage, a disabled reader and a power failure.
- Forms left open over midnight, a reload, a new edition, a deleted note, a parting, and another person's sign-in. Also late saves, and odd numbers and text.
- Breaks, quiet spells and starting pages where they meet, and inviting, disabling and withdrawing accounts.
- 1,000 notes of 2,000 characters. The largest list was 12 MB, and took 53 ms. Chromium drew a 6 MB one in under 5 seconds. A pair's full 2,000 is still untried on the built program, since the daily limit stops that, and a scene of it ran out of the test's steps.

### Bugs
1. **A book can be listed twice if only the spacing of its author's initials differs.**
   - Input: a librarian lists "The Hobbit" by "J. R. R. Tolkien", and then "The Hobbit" by "J.R.R. Tolkien".
   - Right answer: "That book is already in the catalog." NOTES.md says that a title and author can be listed only once, whatever their case or spacing.
   - What it did: it listed both. Readers of one aren't offered to readers of the other, and a book can't be deleted.

### For the owner to decide
I saw each of these. Most follow a written rule, but could hurt a reader. The worst is first.

1. **Should "Read" need the note to have been in view?** On a 390 by 800 phone, the page form is on the first screenful and the notes are all below it. Bo opened that screen and didn't scroll. With no note in view, all 31 of Ann's new ones said "Read by Bo", and stopped being new for him. The ticket counts a visit as reading, but also says "only if its reader has been shown its present words".
2. **Should the second to leave be hidden too?** Bo leaves, and Ann's "Stop reading together" arrives just after. It succeeds, but he still gets her page and date while she's available, and only he may invite again. So someone who expects to be left can leave first. Likewise, an invitation that has been canceled can't be declined, so its sender can't be turned away.
3. **Should a page update drop a break that began today?** Ann records a break from Mar 1, returning Mar 15, and then enters the five pages that she read that morning. The break is deleted without asking, so her holiday counts against her pace. She can't record a break ahead of time.
4. **Should correcting an edition give a pace to someone who has read nothing?** Cy joins today on page 100, types 3000 pages for 300, and corrects just that. His starting page is scaled to 10, and the next day he has "90 pages a day" and a date of Mar 5. Moving from page 100 of 300 to page 167 of 500 gives him 1 page a day, and a date in 2028.
5. **Should going back lower the starting page?** Cy joins today on page 250, meaning 25, and updates to 25 at once. A week later he's on page 150, with no estimate or suggestions. Only Change edition shows the number that's in the way.
6. **Should the quiet notice offer something else when the missed days overlap a break?** Ann last reads on Mar 1, and has a break from that day, returning Mar 5. On Mar 19, saving the form as it's filled in leaves her quiet, and now on a break with no end too. The ticket asks for this.
7. **Should a lost mark be sent again?** If the network is out for two minutes just as Bo is shown a note, he's told "This may or may not have been saved", though he saved nothing. Two minutes after it was back, Ann still saw "Not read yet". That changed when another note came.
8. **Should notes stay sealed for good in a withdrawn book?** Once Bo takes it off his shelf, Ann's notes say "Put the book back on your shelf to reach it", which he can't do until it's relisted.
9. **Should a slip in a finished book lose its day?** Ann finishes on Mar 1. On Mar 5 she corrects 300 pages to 310, and then her page to 310. It says that she finished on Mar 5, and she can't change that.
10. **Should Change edition start over when the page count changes elsewhere?** NOTES.md says that a form with a typed page does. This one keeps page 150, typed for 480 pages, and warns once. A second press saves it as 150 of 300.

NOTES.md's open question about a former partner's labels has a second side. If Ann finishes and takes the book off her own shelf, the notes that Bo reads afterward have no label, though he has hidden nothing.

Two gaps that NOTES.md already accepts are as it says. Someone who was left still gets the page and page count of each note, and sees the book's count drop when the other finishes.
