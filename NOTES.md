# Notes

## Open questions
The brief leaves these open. Each says what the app does today.

- **Does a note close again if its reader goes back?** Yes. Only the page that they're on now counts, so correcting a mistyped page hides what it opened.
- **What if someone lies about their page?** The app believes them. They spoil the book only for themselves.
- **What is "pace so far"?** The pages read, divided by the days from the day that the reader started until today. It's measurable once they've read a page and that first day is over. So the date of someone who stops reading slips later, and is never in the past.
- **Can a reader have several partners for one book?** Yes. Each pair has its own notes.
- **Whose "today" is it?** The library's, which is the server's time zone.

## Rules that always hold
### Who may see and do what
- **A visitor** can join, sign in or reset a password, and sees nothing else.
- **A reader** sees the books, and how many people are reading each. They keep their own progress, invite others who are reading the same book, and leave notes for their partners.
- **A librarian** is a reader who also lists, edits and withdraws books, and invites or disables readers. They see no more of anyone's progress or notes than a reader does.
- **An admin** is a librarian who also gives out roles.

### Books
- Only a librarian can list or change a book.
- A book is never deleted, so nobody loses their progress or notes with it.

### Progress
- Nobody can change another reader's progress.
- Nobody is past the last page of their edition.
- A reader with no measurable pace gets no estimated date.
- Your progress in a book is shown only to your partners in it, to those you've invited, and, while you're looking for a partner, to its other readers.

### Partners
- The partners suggested to you are the available readers whose estimated dates are nearest to yours.
- Two readers become partners only when one has asked and the other has agreed.
- Nobody else can change a partnership.
- Someone whom you've turned down or left can't invite you to that book again, unless you invite them first.

### Notes
- Only partners can leave each other notes.
- A note's text stays hidden until the partner's fraction of the book is at least as great as the note's, compared without rounding.
- Nobody outside the pair ever sees a note.
- Only its author can reword or delete a note, and it never moves from where it was pinned.

## Other rules
