// The format of files.json: a Catalog as JSON, with a checksum put in as its first member.
//
//     {"checksum":"1c291ca3","last_batch":2,"next_file":3,"files":[…],"deletions":[]}
//
// The checksum is the CRC-32C of the bytes after its comma. A list may have none, because it was
// edited by hand or saved before lists had one.
import crc
import json
import ./catalog { Catalog }

const checksum_start = `{"checksum":"`

pub type Flaw = wrong_checksum | bad_json(json.Error) | listed_twice | unsaved_batch

Flaw is Shown {
  fn text(self) -> LogLine {
    match self {
      :wrong_checksum => "it doesn't match its checksum"
      :bad_json(reason) => "{reason}"
      :listed_twice => "a file is listed twice"
      :unsaved_batch => "a file or a deletion names a batch that's after last_batch"
    }
  }
}

pub fn encode(list: Catalog) -> Text {
  members = json.encode(list)[1..] + "\n"
  heading(members) + members
}

pub fn decode(contents: [u8]) -> Catalog {
  // Damage to the word "checksum" doesn't turn the check off, since an unknown name is refused.
  if not contents.starts_with(checksum_start) { return decode_json(contents) }

  members = contents.cut(',').1 else fail Flaw.wrong_checksum
  if not contents.starts_with(heading(members)) { fail Flaw.wrong_checksum }
  decode_json(concat(["\{", members]))
}

fn heading(members: [u8]) -> Text { "{checksum_start}{crc.crc32c(0, members).hex(8)}\"," }

fn decode_json(contents: [u8]) -> Catalog {
  list = json.decode_saved<Catalog>(contents) catch reason { fail Flaw.bad_json(reason) }

  // These catch slips in a list that was edited by hand.
  if Set.of(list.files.map(file => file.number)).size < list.files.size { fail Flaw.listed_twice }

  // A file that's marked as clean through a batch to come would escape that batch's deletions.
  if list.files.any(file => file.clean_through > list.last_batch)
      or list.deletions.any(deletion => deletion.batch > list.last_batch) {
    fail Flaw.unsaved_batch
  }

  list
}
