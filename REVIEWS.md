# Reviews

## 2027-01-08, at 38c33bd
I read the server and the page, and tried them in scenes and as the built program in Chromium. I found one small bug. No sealed text opened early, and nobody could change another reader's progress.

I tried:
- Labels, with a hidden tab, a hover, leaving before the screen had loaded, a browser in another time zone, the same words over several lines, an outage, a disabled reader and a power failure.
- Forms left open over midnight, a reload, a new edition, a deleted note, a parting, and another person's sign-in. Also late saves, and odd numbers and text.
- Breaks, quiet spells and starting pages where they meet, and inviting, disabling and withdrawing accounts.
- 1,000 notes of 2,000 characters. The largest list was 12 MB, and took 53 ms. Chromium drew a 6 MB one in under 5 seconds. A pair's full 2,000 is still untried on the built program, since the daily limit stops that, and a scene of it ran out of the test's steps.

### Bugs
1. **A book can be listed twice if only the spacing of its author's initials differs.**
   - Input: a librarian lists "The Hobbit" by "J. R. R. Tolkien", and then "The Hobbit" by "J.R.R. Tolkien".
   - Right answer: "That book is already in the catalog." NOTES.md says that a title and author can be listed only once, whatever their case or spacing.
   - What it did: it listed both. Readers of one aren't offered to readers of the other, and a book can't be deleted.

### For the owner to decide
I saw each of these. Most follow a written rule, but could hurt a reader. The worst is first.

1. **Should "Read" need the note to have been in view?** On a 390 by 800 phone, the page form is on the first screenful and the notes are all below it. Bo opened that screen and didn't scroll. With no note in view, all 31 of Ann's new ones said "Read by Bo", and stopped being new for him. The ticket counts a visit as reading, but also says "only if its reader has been shown its present words".
2. **Should the second to leave be hidden too?** Bo leaves, and Ann's "Stop reading together" arrives just after. It succeeds, but he still gets her page and date while she's available, and only he may invite again. So someone who expects to be left can leave first. Likewise, an invitation that has been canceled can't be declined, so its sender can't be turned away.
3. **Should a page update drop a break that began today?** Ann records a break from Mar 1, returning Mar 15, and then enters the five pages that she read that morning. The break is deleted without asking, so her holiday counts against her pace. She can't record a break ahead of time.
4. **Should correcting an edition give a pace to someone who has read nothing?** Cy joins today on page 100, types 3000 pages for 300, and corrects just that. His starting page is scaled to 10, and the next day he has "90 pages a day" and a date of Mar 5. Moving from page 100 of 300 to page 167 of 500 gives him 1 page a day, and a date in 2028.
5. **Should going back lower the starting page?** Cy joins today on page 250, meaning 25, and updates to 25 at once. A week later he's on page 150, with no estimate or suggestions. Only Change edition shows the number that's in the way.
6. **Should the quiet notice offer something else when the missed days overlap a break?** Ann last reads on Mar 1, and has a break from that day, returning Mar 5. On Mar 19, saving the form as it's filled in leaves her quiet, and now on a break with no end too. The ticket asks for this.
7. **Should a lost mark be sent again?** If the network is out for two minutes just as Bo is shown a note, he's told "This may or may not have been saved", though he saved nothing. Two minutes after it was back, Ann still saw "Not read yet". That changed when another note came.
8. **Should notes stay sealed for good in a withdrawn book?** Once Bo takes it off his shelf, Ann's notes say "Put the book back on your shelf to reach it", which he can't do until it's relisted.
9. **Should a slip in a finished book lose its day?** Ann finishes on Mar 1. On Mar 5 she corrects 300 pages to 310, and then her page to 310. It says that she finished on Mar 5, and she can't change that.
10. **Should Change edition start over when the page count changes elsewhere?** NOTES.md says that a form with a typed page does. This one keeps page 150, typed for 480 pages, and warns once. A second press saves it as 150 of 300.

NOTES.md's open question about a former partner's labels has a second side. If Ann finishes and takes the book off her own shelf, the notes that Bo reads afterward have no label, though he has hidden nothing.

Two gaps that NOTES.md already accepts are as it says. Someone who was left still gets the page and page count of each note, and sees the book's count drop when the other finishes.

## 2027-01-08, a second look, at e098e83
The code is as it was for the review above, so its bug and questions stand. I looked elsewhere, and found four small bugs. Again no sealed text opened early, nobody changed another's progress, and no saved data was lost.

I tried:
- In scenes: inviting a former partner again, searching and sorting the tables, joining with an address that's taken or invited, expired codes and invitations, Back after signing out, and two people editing one book. Also typing a note, reply or rewording while its thread or partnership changes, which kept or quoted the text each time.
- On the built program: data saved by the first version (d71e415), a kill during eight writers' saves, a second server on the same folder, a linked folder, and a change of time zone. With its log cut short or damaged, it refused to start, and said why.
- A pair's full 2,000 notes of 2,000 characters, which the review above left open. I saved them with a copy whose daily limit was raised, and served them with the real build. The list took 54 ms. Chromium drew it in 13 seconds, and marked all 1,000 new ones.
- 2,001 books and 507 accounts, nearly all reading one book and 20 others. None of the lists that I timed took over 54 ms.

`stet release --verify` passed but couldn't verify, and `stet deploy docker` didn't run, since this machine lacks their extra tools. So the Dockerfile and out/backup are untried.

### Bugs
1. **Former partners have no link to their notes while one has invited the other again.**
   - Input: Ann and Bo are partners, and Bo pins a note. Ann stops reading together, and later presses "Invite Bo". He doesn't answer.
   - Right answer: both still have "Open notes", as they did before the invitation. Leaving says "You'll both keep the notes so far", and NOTES.md says that those still open and can be deleted.
   - What it did: neither one's shelf or book screen linked to the notes, and Bo's "1 new" badge went too. Only the address still worked. The link came back once the invitation was declined or canceled, so Bo has to answer to get to his notes.
2. **The library's search misses a title that was listed with a doubled space.**
   - Input: a librarian lists "Jane Eyre" with two spaces between its words, which the page shows as one. A reader searches for "jane eyre".
   - Right answer: it's found, as it is by the catalog's search.
   - What it did: "No book matches that. You could ask the librarian to list it." The librarian who tries is told "That book is already in the catalog."
3. **Searching a table for a status that it shows finds nothing.**
   - Input: People has rows that say "Disabled", "Invited" and "Active". Search for any of those. Or search Catalog for "Withdrawn" or "Listed".
   - Right answer: the rows that say so, as for a name or a role.
   - What it did: it showed no rows, so a librarian could conclude that nobody is disabled or still invited.
4. **One reader's name can garble or widen another's screens.**
   - Input: someone joins as "Bo" followed by U+202E, and invites Cy. Someone else joins as "margaret.fitzwilliam.harrington1987@example.com", and becomes Cy's partner.
   - Right answer: the app's own sentences stay readable, and fit a phone, for any name that it accepts.
   - What it did: Cy's invitation read "Bohtiw ammE daer ot ekil dluow .uoy". The long name made the notes screen 511 pixels wide on a phone of 390, and cut off the end of both readers' tracks. An invitation from a name of 100 W's made the shelf 1,543 wide.

### For the owner to decide
I saw each of these. The worst is first.

1. **Should canceling a new invitation turn someone away again?** Ann leaves Bo, presses "Invite Bo" by mistake, which doesn't ask, and cancels it. He now sees her page and can invite her, and she isn't told. She can't turn him away again until he invites her or agrees. NOTES.md allows this, by "until you invite them again".
2. **Should a slip in the last quarter of a book ask first?** Ann is on page 230 of 300, and types 300. Bo's note on the last page opens at once, on the same screen. The rule asks only about a leap of over a quarter, so it never guards the ending for someone who is near it.
3. **Should taking a finished book off the shelf seal its notes?** Ann finishes on Mar 1 and tidies her shelf. Bo's notes are sealed again, which the question that she's asked doesn't mention. Putting the book back on Mar 9 says that she finished on Mar 9.
4. **Should the shelf show a former partner's new notes?** Bo leaves, and Ann then reaches a note of his. Her shelf has no badge or link for it, and says only "Find a reading partner". She has to think of opening the book's screen.
5. **Should a name be correctable?** Nobody can change one once its account is in use, so a typo, an offensive name or an email address that was typed as a name stays. The first admin is "Admin" to their partners for good.
6. **Should a curly apostrophe make another book?** "The Handmaid's Tale" and "The Handmaid’s Tale" can both be listed by Margaret Atwood, which splits its readers. The rule names only case and spacing, though the search treats the two alike.
7. **Should the library's search take words in any order?** "austen emma" and "Emma by Jane" both say that no book matches, and suggest asking the librarian for it.
8. **Should the chart be flat during a break?** Ann is on page 100 on Mar 1, takes a break until Mar 12, and gives page 200 that day. The line climbs all through the shaded days, though her pace leaves them out.
