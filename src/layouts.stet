// What's known of the folder before its zones are read.
import ./folders { LeftOut }
import ./includes { Search }
import ./listing { Listing, Unread }
import ./names { Name }
import ./zones { Files }

pub data Layout {
  naming: Naming = :by_contents(Map()),
  search: Search = Search {},
  left_out: LeftOut = LeftOut {},
}

// What tells which files are zones, and what each is called: the server's list, or else the files
// themselves and --origin.
pub type Naming = by_list(Listing) | by_contents(Origins)

// The zone that --origin names for each file.
pub type Origins = Map<Text, Name>

pub fn Layout.unread(self) -> [Unread] {
  match @naming {
    :by_list(listing) => listing.unread
    :by_contents(_) => []
  }
}

// Whether the list or the user has said if the file is a zone, and which, so that it's no guess.
pub fn Layout.is_settled(self, file: Str) -> Bool {
  match @naming {
    :by_list(_) => true
    :by_contents(origins) => origins.has(file)
  }
}

// Whether a signer writes X.signed from the file X. `files` are those that were read.
pub fn Layout.has_signed_copy(self, files: Files, file: Str) -> Bool {
  files.has("{file}.signed") or @naming is :by_list(listing) and listing.signed.has(file)
}
