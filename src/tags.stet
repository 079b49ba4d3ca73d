// BACnet's tagged encoding of values (ASHRAE 135, clause 20.2). An application tag says what type
// a value has, and a context tag says which parameter of a service it is.
import cursor { Cursor }
import ./refusals { Reject }

pub type ObjectType = Int where 0 <= it < 1 << 10
pub type Instance = Int where 0 <= it < 1 << 22
pub data ObjectId { object_type: ObjectType, instance: Instance }

pub type Value = unsigned(u32) | enumerated(u32) | object(ObjectId)

// The tags that are written here all fit in the first half of a byte.
type TagNumber = u8 where it < 15

// The parts of a tag's first byte.
const context_flag: u8 = 0x08
const extended_length: u8 = 5
const opening: u8 = 6
const closing: u8 = 7

table application_tag(value: Value) -> TagNumber {
  :unsigned(_)   => 2
  :enumerated(_) => 9
  :object(_)     => 12
}

fn contents_of(value: Value) -> List<u8> {
  match value {
    :unsigned(number) | :enumerated(number) => {
      size = if number < 1 << 8 {
        1
      } else if number < 1 << 16 {
        2
      } else if number < 1 << 24 {
        3
      } else {
        4
      }

      copy number.be_bytes()[4 - size..]
    }
    :object(id) => copy u32(id.object_type * (1 << 22) + id.instance).be_bytes()[..]
  }
}

pub fn application(value: Value) -> List<u8> {
  contents = contents_of(value)
  concat([[(application_tag(value) << 4) | u8(contents.size)], contents])
}

pub fn context(number: TagNumber, value: Value) -> List<u8> {
  contents = contents_of(value)
  concat([[(number << 4) | context_flag | u8(contents.size)], contents])
}

type Form = application | context | opening | closing
type Tag { form: Form, number: u8, contents: [u8] }

fn read_length(edit input: Cursor, short_length: u8) -> Int {
  if short_length != extended_length { return short_length }
  length = input.u8()
  match length {
    254 => Int(input.be16())
    255 => Int(input.be32())
    else => Int(length)
  }
}

fn read_tag(edit input: Cursor) -> Tag {
  first = input.u8()
  number = if first >> 4 == 15 { input.u8() } else { first >> 4 }
  short_length = first & 7
  is_context = (first & context_flag) != 0
  if is_context and short_length == opening { return Tag { form: :opening, number, contents: [] } }
  if is_context and short_length == closing { return Tag { form: :closing, number, contents: [] } }
  if short_length > extended_length { fail Reject.invalid_tag }

  length = read_length(edit input, short_length)
  Tag {
    form: if is_context { :context } else { :application },
    number,
    contents: input.bytes(length),
  }
}

fn unsigned_from(contents: [u8]) -> u32 fails Reject {
  if contents.is_empty() { fail :invalid_tag }
  var number = u32(0)
  for byte in contents {
    number = u32.of(Int(number) * 256 + byte) else fail :parameter_out_of_range
  }

  number
}

// Reads a service's parameters, in order. Each is asked for by the number of its context tag.
pub type Reader { input: Cursor }

pub fn Reader.new(parameters: [u8]) -> Reader { Reader { input: cursor.new(parameters) } }

pub fn Reader.is_at_end(self) -> Bool { @input.is_at_end() }

// Call this after the last parameter.
pub fn Reader.finish(self) fails Reject {
  if not @is_at_end() { fail :too_many_arguments }
}

fn Reader.next(edit self) -> Tag fails Reject {
  if @is_at_end() { fail :missing_required_parameter }
  read_tag(edit @input) catch _ { fail :invalid_tag }
}

fn Reader.required(edit self, form: Form, number: u8) -> [u8] fails Reject {
  tag = @next()
  if tag.form != form or tag.number != number { fail :invalid_tag }
  tag.contents
}

pub fn Reader.unsigned(edit self, number: u8) -> u32 fails Reject {
  unsigned_from(@required(:context, number))
}
