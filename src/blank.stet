// A printed form with nothing written on it.
import sha256
import ./bitmap { Bitmap }
import ./packed { Packed }
import ./pbm

// The SHA-256 of a blank's picture as a binary PBM file with no comments. So one changed pixel
// makes another edition, while a new name or a new comment doesn't.
pub type Edition = [u8; 32]

pub type Blank {
  pub readonly name: Text,
  pub readonly print: Packed,
  pub readonly edition: Edition,
}
  claim @edition == sha256.sha256(pbm.format(@print.original))

pub fn Blank.new(take name: Text, picture: Bitmap) -> Blank {
  // The picture that was read is the one that's hashed, and the one that's laid under pages.
  claim result.edition == sha256.sha256(pbm.format(picture))
  claim result.print.unpack() == picture

  Blank { name, print: Packed(picture), edition: sha256.sha256(pbm.format(picture)) }
}
