// Works out what a run may edit from the zones in the name server's list.
import ./names { Name }

// A primary zone, with its file's name in the folder.
pub data Listed { file: Text, name: Name }

pub data Listing {
  // The zones that are read and may be edited, in the order that they're reported.
  zones: List<Listed>,
}
