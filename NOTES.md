# Notes

A reader is *available* in a book while they're looking for a partner, haven't finished, and aren't disabled, quiet or on a break with no return day. To *turn someone away* is to turn them down or leave them. A *reading day* is one from a reader's starting day through yesterday that no break covers.

## Rules that always hold
### Who may see and do what
- **A visitor** can join, sign in or reset a password, and sees nothing else.
- **A reader** sees the books, and how many readers are available in each. They keep their own progress, invite others who are reading the same book, and leave notes for their partners.
- **A librarian** is a reader who also lists, edits and withdraws books, and invites or disables readers. They see no more of anyone's progress or notes than a reader does.
- **An admin** is a librarian who also gives out roles.

### Books
- Only a librarian can list or change a book. None is ever deleted, so nobody loses their progress or notes with it.

### Progress
- Nobody can change another reader's progress, which includes their breaks, starting page and last-read day.
- Your progress in a book is shown only to your partners in it, to those who have your invitation to answer, and, while you're available, to its other readers. It's never shown to someone whom you've turned away, until you invite them again. That covers your format, page, page count, estimate, finishing day, current break and last-read day, and nobody else ever gets your past breaks. If you start a book hidden, no other reader can even tell that you have it, until you invite them or turn looking on.
- Nobody is past the last page of their edition.
- A book keeps its finishing day for as long as it's finished.
- A reader who has no measurable pace, is quiet, or is on a break with no return day has no estimated date, and is suggested to nobody.
- Changing your page count never gives you a pace if you joined partway and have read nothing since, unless you type a new starting page. You count as having joined partway while your starting page is above 0.
- A break never costs you pace. If you change nothing, your pace on each day of it, and on your return day, is what it was on its first day.
- A page that you give on a break's first day never removes that break, unless it finishes the book.
- Your breaks in a book never overlap, and there are at most 50.

### Partners
- The partners suggested to you are the three whose estimated dates are nearest to yours, of the available readers whom you may invite and haven't turned away.
- Two readers become partners only when one has asked and the other has agreed, and never while either is disabled.
- A partnership changes only when one of its two readers invites, answers, cancels, leaves, or takes the book off their shelf.
- Someone whom you've turned away can't invite you to that book again, unless you invite them first.
- Disabling or enabling someone changes no partnership, progress or note.

### Notes
- Only partners can leave each other notes, and nobody outside the pair ever sees one.
- A partner's note is open just while your fraction of the book is at least as great as the note's, compared without rounding. Nothing else opens or seals it, so going back hides what a mistyped page opened.
- Only its author can reword or delete a note, and it never moves from where it was pinned, even if they change editions.
- A note and its text are saved and deleted together.
- A note is read only once its present words have been in the view of the reader that it was left for, as README.md describes. Until then an open note is new for that reader. Nobody else can mark it as read or change the library's day on which it was, and only rewording makes it unread again. Saving the same words isn't rewording.

## Other rules
### The library
- A title and author can be listed only once. Two titles, or two authors, are the same if they differ only in case, in spaces anywhere, or in whether an apostrophe is straight or curly (’, ‘ or ʼ). An edit is refused only if it makes a new double.
- A withdrawn book leaves the library and takes no new readers. Those who have it carry on.
- A book's count of available readers says "looking for a partner". If it counted everyone, someone who watched it could tell when a hidden reader finished or gave up. It's the same for everyone, so someone whom you've turned away still sees it drop when you stop being available.

### Pages and pace
- An edition has 1 to 99,999 pages. A starting day can be any from the year 2000 until today.
- The app believes the page that a reader gives. One who lies spoils the book only for themselves.
- Pace is the pages past the reader's starting page, divided by their reading days, and it's measurable once there's one of each. The estimate is the first day by which that pace covers the pages that are left, counted from today, or from the return day during a break. So the date of someone who stops reading slips later, and is never in the past. A pace too slow to finish by the year 9999 gives no estimate.
- The starting page is the page given when a book is added with today as its starting day, and otherwise 0. Only Change edition alters it, where any from 0 to the last can be typed. If the page count changes and the starting page's number doesn't, it becomes the page that's given, provided that it isn't 0 and the reader wasn't past it. Otherwise it's scaled and rounded down.
- A reader last read on the day that their fraction last changed, even backward, or else the day that they added the book. Others get that day only while the book is unfinished and past page 0.
- Updating your page, changing editions or starting a book again asks first if the leap is over a quarter of the book and you have sealed notes in it.
- If your page count changes while you're typing a page to update to, or a note to pin, that form starts over, and the note's text is quoted for you to copy. Change edition warns once instead, and keeps the typed page.
- Taking a book off your shelf forgets your progress and breaks, leaves its partners, cancels the invitations that you sent and declines those that you got. Your shelf still links to its notes.

### Breaks and quiet readers
- A break can be recorded in an unfinished book. Its first day is any from the starting day through today. Its return day is optional, later than the first, and at most 365 days after today. It covers its first day up to, but not including, its return day.
- "I'm back" or finishing makes today the current break's return day, or drops it if it began today. Updating to a later page ends it in the same way from its second day. A page given in Change edition ends it only if that's the last page.
- Breaks can be deleted, even in a finished book. If the starting day is moved past a break's first day, the break stays listed, and only its days from the starting day on count.
- An unfinished reader is quiet once 14 reading days have passed, counting from their last-read day. So a break from today, or "I'm back", doesn't end a quiet spell, though a break that covers enough of its days does. A quiet reader, like one on a break with no return day, loses only their estimate and their availability, and still sees their own pace and their chart so far.
- The form for a break starts with today and no return day. From the quiet notice, it has the days that were missed instead: from the day after the last-read day, or the starting day if that's later, returning today. That's unless they'd overlap one of the reader's breaks.

### Finding and leaving partners
- The form for starting a book has the switch for looking, which is on by default. A reader who turns it off is hidden, but gets suggestions and can invite others.
- Suggestions come nearest first, and only to a reader who has an estimate. The other available readers are listed to invite, including those with no estimate and those whom you've turned away.
- A reader can have several partners for one book. Each pair has its own notes.
- Two readers who invite each other have agreed.
- A canceled invitation turns nobody away. If both partners leave, only the first to do so has turned the other away.
- While a reader is disabled, the invitations that they sent aren't shown. Accepting one, or inviting them back, is refused with "That reader isn't available as a partner for this book." Those invitations are back once they're enabled, unless they were declined meanwhile, from an old screen or by taking the book off the shelf.
- A disabled reader's partners, and anyone waiting for their answer, see "Can't read or answer just now" on their card. Partners see it on the notes screen too, and nobody else is told.
- After two partners part, neither can write or reword a note until they agree again. The ones that they wrote still open as they're reached, and their authors can still delete them.
- The book's screen has "Open notes", with its badges, for partners and for any other pair that has notes, even while an invitation waits between them.

### Writing and reading notes
- A note has up to 2,000 characters, and can be pinned to any page from 1 to the last, even ahead of its author.
- A reader may write 500 notes a day, counted by UTC, and 1,000 in each pair. Deleted ones don't count. Anyone can join, so someone with many email addresses could still fill the server in time.
- Notes are listed in the book's order, under the first of your pages that reaches them, or under a percentage while the book is off your shelf.
- A sealed note shows who wrote it and which of your pages opens it. Its time is sent too, and its length isn't. Its place is sent as the page and page count that it was pinned with, even after its author has left.
- A reply is pinned at exactly its note's fraction, and only an open note can be answered.
- A new note keeps its "New" badge for the rest of that visit, even once it's read.
- Each note or reply that you wrote has a label, and those left for you have none. It's "Read by Bo on Mar 3, 2027" once Bo has read it, even if he then goes back, or just "Read by Bo" if that was before days were kept. Otherwise it's "Still sealed for Bo" while he hasn't reached it, and else "Not read yet".
- While you may not see a former partner's progress, a note of yours keeps its "Read" label if you could see that progress when they read it. The rest have no label until you can see it again, so you aren't told that they've been read. That includes any that were read before days were kept, since nothing says whether that was before you parted.
