// Encodes and saves the file that a merge of any kind writes.
import io
import tasks
import ./catalog { FileNumber }
import ./folder { LockedFolder }
import ./readings { Reading }
import ./scanning { give_way }
import ./sorted_file { Damaged, Description, Encoder }
import ./totals { Hour }

// Some of a sensor's readings, or all of its condensed hours.
pub type Piece = readings([Reading]) | hours([Hour])

pub data TooLarge { bytes: Size }
data NothingLeft {}

// Saves the pieces that `fill` writes, which have to come in a data file's order. Returns none, and
// saves nothing, if they're all empty. Only condensing needs `max_bytes`, since the other merges
// can't outgrow their inputs.
pub fn save_output(
  folder: LockedFolder,
  number: FileNumber,
  max_bytes: Size?,
  fill: fn(
    fn(Str, Piece) fails io.Error | tasks.CancelReason,
  ) fails Damaged | io.Error | tasks.CancelReason,
) -> Description? {
  // The file is durable before it's listed, and it's left out only if it would be empty.
  claim if succeeds {
    if result is some(description) {
      encode returned description and LockedFolder.save_file(number: number) returned _
    } else {
      encode failed NothingLeft(_)
    }
  }

  var description: Description? = none
  folder.save_file(number, add => description = encode(max_bytes, fill, add)) catch NothingLeft(_) {
    return none
  }

  description
}

// Passes the file's bytes to `add`. Past `max_bytes`, this goes on without writing, so that it can
// fail with the whole size.
fn encode(
  max_bytes: Size?,
  fill: fn(
    fn(Str, Piece) fails io.Error | tasks.CancelReason,
  ) fails Damaged | io.Error | tasks.CancelReason,
  add: fn([u8]) fails io.Error | tasks.CancelReason,
) -> Description {
  // There's one encoder, so its description spans all that was written.
  claim Encoder.new.calls.size <= 1
  claim if succeeds { Encoder.finish returned some(result) }
  claim if fails NothingLeft(_) { Encoder.finish returned none }

  var encoder = Encoder.new(), output = Output { max_bytes }
  fill((sensor, piece) => {
    match piece {
      :readings(readings) => encoder.add(sensor, readings, edit output.encoded)
      :hours(hours) => encoder.add_hours(sensor, hours, edit output.encoded)
    }

    output.pass_on(add)
  })

  description = encoder.finish(edit output.encoded) else fail NothingLeft {}
  output.pass_on(add)
  if not output.fits() { fail TooLarge { bytes: description.bytes } }
  description
}

type Output { max_bytes: Size?, encoded: List<u8> = [], total: Size = 0 }

fn Output.fits(self) -> Bool { @total <= (@max_bytes else @total) }

fn Output.pass_on(edit self, add: fn([u8]) fails io.Error | tasks.CancelReason) {
  @total += @encoded.size
  if @fits() { add(@encoded) }
  @encoded.clear()
  give_way()
}
