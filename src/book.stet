// A book as the librarian lists it. It has no page count, since that belongs to each reader's
// edition.

pub type Title = Text
  where not it.is_blank() and it.char_count() <= 150, "Enter a title of up to 150 characters."

pub type Author = Text
  where not it.is_blank() and it.char_count() <= 100, "Enter an author of up to 100 characters."

pub type Blurb = Text where it.char_count() <= 600, "Keep the description to 600 characters."

// The color of the cover that the page draws.
pub type Cloth = wine | forest | navy | ochre | plum | teal | rust | slate

pub data BookDetails { title: Title, author: Author, blurb: Blurb = "", cloth: Cloth = :wine }

// Nobody new can start a book that's withdrawn, but its readers carry on.
pub data Book { details: BookDetails, is_withdrawn: Bool = false }
