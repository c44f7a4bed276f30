// The binary file: a signature, a CRC-32 of the rest, and then the document.
import bytes { Bytes }
import crc
import ./checkout { Checkout, is_home_work }
import ./edits { BadEdit, Edit }
import ./layout { Layout, has_every_page, holds_together }
import ./master { Master }

pub type Document = master(Master) | checkout(Checkout)

pub Document is Bytes { is_saved = true }

pub type BadFile = not_a_yearbook | damaged | unknown_format | inconsistent(Text)

const signature = "YEARBOOK"

// Returns the layout that's shown and edited.
pub fn Document.layout(self) -> edit Layout {
  match edit self {
    :master(master) => master.layout
    :checkout(checkout) => checkout.work
  }
}

pub fn Document.apply(edit self, change: Edit) {
  if self is :checkout(_) and change is :add_page(_, _) {
    fail BadEdit { message: "pages can only be added to the master" }
  }

  edits.apply(edit @layout(), change)
}

pub spec fn is_whole(document: Document) -> Bool {
  match document {
    :master(master) => holds_together(master.layout) and has_every_page(master.layout)
    :checkout(checkout) => is_home_work(checkout.base, checkout.work)
  }
}

fn Document.check(self) {
  claim if succeeds { is_whole(self) }

  flaw = match self {
    :master(master) => master.flaw()
    :checkout(checkout) => checkout.flaw()
  }

  if flaw is some(reason) { fail BadFile.inconsistent(reason) }
}

// Fails if the document doesn't hold together, so that no such file is ever written.
pub fn encode(document: Document) -> List<u8> {
  claim if succeeds { is_whole(document) }

  document.check()
  with_header(bytes.encode(document))
}

fn with_header(body: [u8]) -> List<u8> { concat([signature, crc.crc32(0, body).be_bytes(), body]) }

pub fn decode(file: [u8]) -> Document {
  claim if succeeds { is_whole(result) }

  rest = file.strip_prefix(signature) else fail BadFile.not_a_yearbook
  checksum = rest.be32(0) else fail BadFile.damaged
  if checksum != crc.crc32(0, rest[4..]) { fail BadFile.damaged }
  document = bytes.try_decode<Document>(rest[4..]) else fail BadFile.unknown_format
  document.check()
  document
}

pub fn BadFile.message(self) -> Text {
  match self {
    :not_a_yearbook => "it isn't a yearbook file"
    :damaged => "it's damaged"
    :unknown_format => "this version of yearbook can't read it"
    :inconsistent(reason) => "it doesn't hold together: {reason}"
  }
}
