# Notes

## Open questions
- Should a note count as read while its text is wholly behind the bar at the foot of a phone? It's inside the window, but a note may say "Read" only once it has been in view. So for now it counts when it comes out from behind the bar, or is scrolled past from there.
- Should someone who joined partway, and then gives page 0 with a new page count, still count as having joined partway? For now they don't. Their starting page becomes 0, and a starting page of 0 stays 0, so a page that they give with a second new count does give them a pace.

## Rules that always hold
### Who may see and do what
- **A visitor** can join, sign in or reset a password, and sees nothing else.
- **A reader** sees the books, and how many readers are available in each. They keep their own progress, invite others who are reading the same book, and leave notes for their partners.
- **A librarian** is a reader who also lists, edits and withdraws books, and invites or disables readers. They see no more of anyone's progress or notes than a reader does.
- **An admin** is a librarian who also gives out roles.

### Books
- Only a librarian can list or change a book.
- A book is never deleted, so nobody loses their progress or notes with it.

### Progress
- Nobody can change another reader's progress, which includes their breaks, starting page and last-read day.
- Nobody is past the last page of their edition.
- A book keeps its finishing day for as long as it's finished.
- A reader with no measurable pace gets no estimated date.
- Changing your page count never gives you a pace if you joined partway and have read nothing since, unless you type a new starting page.
- A break never costs you pace. If you change nothing, your pace on each day of it, and on your return day, is what it was on its first day.
- A page that you give on a break's first day never removes that break, unless it finishes the book.
- Your breaks in a book never overlap, and there are at most 50.
- A reader who is quiet, or on a break with no return day, has no date and is suggested to nobody.
- Breaks, quiet spells and starting pages never open or seal a note, change a partnership, or show your progress to someone you've hidden it from.
- Your current break and last-read day go only to those who may see your progress, and your past breaks to nobody else.
- Your progress in a book is shown only to your partners in it, to those you've invited, and, while you're available, to its other readers.
- Someone whom you've turned down or left sees none of your progress in that book (format, page, page count, estimate, finishing day, current break or last-read day), even while you're looking, until you invite them again.
- If you start a book hidden, no other reader can tell that you have it until you invite them or turn looking on.

### Partners
- The partners suggested to you are the available readers whose estimated dates are nearest to yours, apart from any whom you've turned down or left.
- Two readers become partners only when one has asked and the other has agreed.
- Nobody else can change a partnership.
- Nobody becomes the partner of a reader who is disabled, and disabling or enabling someone changes no partnership, progress or note.
- Someone whom you've turned down or left can't invite you to that book again, unless you invite them first.

### Notes
- Only partners can leave each other notes.
- A note's text stays hidden until the partner's fraction of the book is at least as great as the note's, compared without rounding.
- Nobody outside the pair ever sees a note.
- Only its author can reword or delete a note, and it never moves from where it was pinned.
- A note and its text are saved and deleted together.
- Only the reader that a note was left for can mark it as read, once they've reached it. Only rewording makes it unread again.
- A note says "Read" only if its present words have been in its reader's view.
- Nothing that its author does can mark a note as read, or change the day on which it was.

## Other rules
- Pace is the pages past the reader's starting page, divided by their reading days: those from their starting day through yesterday that no break covers. It's measurable once there's one of each. So the date of someone who stops reading slips later until they're quiet, and is never in the past.
- The starting page is the page given when a book is added with today as its starting day, and otherwise 0. Change edition corrects it, to any from 0 to the last. If the page count changes and the starting page's number doesn't, it becomes the page that's given, provided that it isn't 0 and the reader wasn't past it. Otherwise it's scaled and rounded down. Moving the starting day leaves it alone.
- A break can be recorded in an unfinished book. Its first day is any from the starting day through today. Its return day is optional, later than the first, and at most 365 days after today. It covers its first day up to, but not including, its return day.
- During a break with a return day, the days to go are counted from that day.
- "I'm back" or finishing makes today the current break's return day, or drops it if it began today. Updating to a later page ends it in the same way from its second day, and on its first day leaves it alone. A page given in Change edition ends it only if that's the last page.
- Breaks can be deleted, even in a finished book. If the starting day is moved past a break's first day, the break stays listed, and only its days from the starting day on count.
- A reader last read on the day that their fraction last changed, even backward, or else the day that they added the book. Others get that day only while the book is unfinished and past page 0.
- An unfinished reader is quiet once 14 reading days have passed, counting from their last-read day. Days before the starting day aren't reading days. A break from today, or "I'm back", doesn't end a quiet spell, though a break that covers enough of its days does.
- The form for a break starts with today and no return day. From the quiet notice, it has the days that were missed instead: from the day after the last-read day, or the starting day if that's later, returning today. That's unless they'd overlap one of the reader's breaks.
- A reader who is quiet, or on a break with no return day, still sees their own pace and their chart so far. They can invite others, and their switch, partnerships, waiting invitations and notes carry on.
- "Today" is the library's, which is the server's time zone.
- The app believes the page that a reader gives. One who lies spoils the book only for themselves.
- A reader is available while they're looking for a partner, haven't finished, and aren't disabled, quiet or on a break with no return day.
- The form for starting a book has the switch for looking, which is on by default. A hidden reader still gets suggestions and can invite others.
- A book's count is of its available readers, and says "looking for a partner". If it counted everyone, someone who watched it could tell when a hidden reader finished or gave up. It's the same for everyone, so someone whom you've turned down or left still sees it drop when you stop being available.
- Three readers are suggested. The other available ones, including those with no estimate, can still be invited.
- Someone whom you've turned down or left isn't suggested to you in that book until you invite them again, and the next nearest reader takes their place. While they're available, they're among the others whom you could invite. Taking the book off your shelf counts as leaving or turning down, and a canceled invitation doesn't.
- A reader can have several partners for one book. Each pair has its own notes.
- Two readers who invite each other have agreed.
- While a reader is disabled, the invitations that they sent aren't shown. Accepting one, or inviting them back, is refused with "That reader isn't available as a partner for this book." Those invitations are back once they're enabled, unless they were declined meanwhile, from an old screen or by taking the book off the shelf.
- A disabled reader's partners, and anyone waiting for their answer, see "Can't read or answer just now" on their card. Partners see it on the notes screen too, and nobody else is told. Partners can still read, write and leave, and an invitation to the disabled reader can still be canceled.
- If both partners leave, the first to do so is the one who left. It's their progress that's hidden, and they may invite the other again.
- After two partners part, neither can write or reword a note. The ones that they wrote still open as they're reached, and their authors can still delete them.
- While an invitation waits between two readers who have notes, both keep "Open notes" and its badges on the book's screen, and neither can write until it's accepted. A pair with no notes gets no link.
- Taking a book off your shelf forgets your progress and breaks, ends its partnerships, cancels the invitations that you sent and declines those that you got. Your shelf still links to its notes, though others' are sealed until you start it again.
- A note closes again if its reader goes back, so correcting a mistyped page hides what it opened.
- A reader may write 500 notes a day, counted by UTC, and 1,000 in each pair. Deleted ones don't count. Anyone can join, so someone with many email addresses could still fill the server in time.
- A sealed note shows who wrote it and which of your pages opens it. Its time is sent too, and its length isn't. Its place is sent as the page and page count that it was pinned with, even after its author has left.
- A note can be pinned to any page from 1 to the last, even ahead of its author. It keeps its fraction if they change editions.
- A reply is pinned at exactly its note's fraction, and only an open note can be answered.
- A partner's note is new from when it opens until some of its text has been inside the window of a visible tab, and again if it's reworded. Blank lines at its start or end don't count, and nor does text that's still behind a phone's bottom bar. It keeps its "New" badge for the rest of that visit.
- Each note or reply that you wrote has a label, and those left for you have none. It's "Read by Bo on Mar 3, 2027" once it has stopped being new for Bo, even if he then goes back. Otherwise it's "Still sealed for Bo" while he hasn't reached it, and else "Not read yet".
- The day on a label is the library's, when the note stopped being new. Rewording starts it over, and later visits and saving the same words don't. A note that was read before days were kept says "Read by Bo".
- While you may not see a former partner's progress, a note of yours keeps its "Read" label if you could see that progress when they read it. The rest have no label until you can see it again, so you aren't told that they've been read. That includes any that were read before days were kept, since nothing says whether that was before you parted.
- Updating your page, changing editions or starting a book again asks first if the leap is over a quarter of the book and you have sealed notes in it.
- If your page count changes while you're typing a page or a note, that form starts over, and the note's text is quoted for you to copy.
- An edition has 1 to 99,999 pages, and a note has up to 2,000 characters.
- A starting day can be any from the year 2000 until today. A pace too slow to finish by the year 9999 gives no estimate.
- A title and author can be listed only once. Two titles, or two authors, are the same if they differ only in case, in spaces anywhere, or in whether an apostrophe is straight or curly (’, ‘ or ʼ). That goes for editing too. Books that were already listed twice can still be withdrawn, or edited in any way that makes no new double.
- A withdrawn book leaves the library and takes no new readers. Those who have it carry on.
