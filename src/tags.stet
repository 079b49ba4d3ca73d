// BACnet's tagged encoding of values (ASHRAE 135, clause 20.2). An application tag says what type
// a value has, and a context tag says which parameter of a service it is.
import cursor { Cursor }
import ./refusals { Reject }

pub type ObjectType = u16 where it < 1 << 10
pub type Instance = Int where 0 <= it < 1 << 22
pub data ObjectId { object_type: ObjectType, instance: Instance }

pub type ShortText = Text where it.size <= 1024
pub type ShortBytes = List<u8> where it.size <= 1024
pub type ShortBits = List<Bool> where it.size <= 1024

pub type Value =
  | null
  | boolean(Bool)
  | unsigned(u64)
  | real(F32)
  | octets(ShortBytes)
  | text(ShortText)
  | bits(ShortBits)
  | enumerated(u32)
  | object(ObjectId)

// The tags that are written here all fit in the first half of a byte.
type TagNumber = u8 where it < 15

// The parts of a tag's first byte.
const context_flag: u8 = 0x08
const extended_length: u8 = 5
const opening: u8 = 6
const closing: u8 = 7

// The character set, which is the first byte of a text.
const utf8: u8 = 0

// The application tags of the types that are read as well as written.
const boolean_tag: TagNumber = 1
const unsigned_tag: TagNumber = 2
const real_tag: TagNumber = 4
const enumerated_tag: TagNumber = 9

table application_tag(value: Value) -> TagNumber {
  :null          => 0
  :boolean(_)    => boolean_tag
  :unsigned(_)   => unsigned_tag
  :real(_)       => real_tag
  :octets(_)     => 6
  :text(_)       => 7
  :bits(_)       => 8
  :enumerated(_) => enumerated_tag
  :object(_)     => 12
}

// The most bytes that a value takes, without its tag.
pub spec fn max_size(value: Value) -> Int {
  match value {
    :null | :boolean(_) => 1
    :unsigned(number) => if number <= 0xffff_ffff { 4 } else { 8 }
    :real(_) | :enumerated(_) | :object(_) => 4
    :octets(bytes) => bytes.size
    :text(text) => 1 + text.size
    :bits(bits) => 1 + bits.size.ceil_div(8)
  }
}

// The same with its tag.
pub spec fn max_tagged_size(value: Value) -> Int {
  size = max_size(value)
  size + if size < 5 { 1 } else if size < 254 { 2 } else { 4 }
}

fn contents_of(value: Value) -> List<u8> {
  claim result.size <= max_size(value)

  match value {
    :unsigned(number) => shortest_bytes(number)
    :enumerated(number) => shortest_bytes(number)
    :null => []
    :boolean(flag) => [if flag { 1 } else { 0 }]
    :real(number) => copy number.bits().be_bytes()[..]
    :octets(bytes) => bytes
    :text(text) => concat([[utf8], text])
    :bits(bits) => pack(bits)
    :object(id) => copy u32(Int(id.object_type) * (1 << 22) + id.instance).be_bytes()[..]
  }
}

fn shortest_bytes(number: u64) -> List<u8> {
  claim result.size <= if number <= 0xffff_ffff { 4 } else { 8 }

  size = max((64 - Int(number.leading_zeros())).ceil_div(8), 1)
  copy number.be_bytes()[8 - size..]
}

// The first byte says how many bits of the last one are unused.
fn pack(bits: [Bool]) -> List<u8> {
  size = bits.size.ceil_div(8)
  var bytes = List.filled(1 + size, u8(0))
  bytes[0] = u8(size * 8 - bits.size)
  for index, is_set in bits {
    if is_set { bytes[1 + index / 8] |= 0x80 >> (index % 8) }
  }

  bytes
}

// `first` is the tag's first byte, apart from the length.
fn tagged(first: u8, contents: [u8]) -> List<u8> {
  require contents.size <= 0xffff

  size = contents.size
  if size < extended_length { return concat([[first | u8(size)], contents]) }
  if size < 254 {
    return concat([[first | extended_length, u8(size)], contents])
  }

  concat([[first | extended_length, 254], u16(size).be_bytes(), contents])
}

pub fn application(value: Value) -> List<u8> {
  claim result.size <= max_tagged_size(value)

  first = application_tag(value) << 4

  // A Boolean's value takes the place of its length.
  if value is :boolean(flag) {
    return [if flag { first | 1 } else { first }]
  }

  tagged(first, contents_of(value))
}

pub fn context(number: TagNumber, value: Value) -> List<u8> {
  claim result.size <= max_tagged_size(value)

  tagged((number << 4) | context_flag, contents_of(value))
}

// Puts encoded values between an opening tag and a closing one.
pub fn enclosed(number: TagNumber, values: [u8]) -> List<u8> {
  first = (number << 4) | context_flag
  concat([[first | opening], values, [first | closing]])
}

type Form = application | context | opening | closing
type Tag { form: Form, number: u8, contents: [u8] }

fn read_length(edit input: Cursor, short_length: u8) -> Int {
  if short_length != extended_length { return short_length }
  length = input.u8()
  match length {
    254 => Int(input.be16())
    255 => Int(input.be32())
    else => Int(length)
  }
}

fn read_tag(edit input: Cursor) -> Tag {
  first = input.u8()
  number = if first >> 4 == 15 { input.u8() } else { first >> 4 }
  short_length = first & 7
  is_context = (first & context_flag) != 0
  if is_context and short_length == opening { return Tag { form: :opening, number, contents: [] } }
  if is_context and short_length == closing { return Tag { form: :closing, number, contents: [] } }
  if short_length > extended_length { fail Reject.invalid_tag }

  is_boolean = not is_context and number == boolean_tag
  length = if is_boolean { 0 } else { read_length(edit input, short_length) }
  Tag {
    form: if is_context { :context } else { :application },
    number,
    contents: input.bytes(length),
  }
}

fn big_endian_u32(contents: [u8]) -> u32 fails Reject {
  if contents.is_empty() { fail :invalid_tag }
  var number = u32(0)
  for byte in contents {
    number = u32.of(Int(number) * 256 + byte) else fail :parameter_out_of_range
  }

  number
}

// Reads a service's parameters, in order. Each is asked for by the number of its context tag.
pub type Reader { input: Cursor }

pub fn Reader.new(parameters: [u8]) -> Reader { Reader { input: cursor.new(parameters) } }

pub fn Reader.is_at_end(self) -> Bool { @input.is_at_end() }

// Call this after the last parameter.
pub fn Reader.finish(self) fails Reject {
  if not @is_at_end() { fail :too_many_arguments }
}

fn Reader.next(edit self) -> Tag fails Reject {
  if @is_at_end() { fail :missing_required_parameter }
  read_tag(edit @input) catch _ { fail :invalid_tag }
}

fn Reader.required(edit self, form: Form, number: u8) -> [u8] fails Reject {
  tag = @next()
  if tag.form != form or tag.number != number { fail :invalid_tag }
  tag.contents
}

fn Reader.is_at(self, form: Form, number: u8) -> Bool {
  var ahead = copy @input
  tag = read_tag(edit ahead) catch _ { return false }
  tag.form == form and tag.number == number
}

pub fn Reader.unsigned(edit self, number: u8) -> u32 fails Reject {
  big_endian_u32(@required(:context, number))
}

pub fn Reader.optional_unsigned(edit self, number: u8) -> u32? fails Reject {
  if @has(number) { @unsigned(number) } else { none }
}

pub fn Reader.optional_boolean(edit self, number: u8) -> Bool? fails Reject {
  match try @optional_unsigned(number) {
    0 => false
    1 => true
    else => fail :parameter_out_of_range
  }
}

pub fn Reader.has(self, number: u8) -> Bool { @is_at(:context, number) }

// Returns none for a text that isn't in UTF-8.
pub fn Reader.text(edit self, number: u8) -> Str? fails Reject {
  (try @required(:context, number).strip_prefix([utf8])).utf8()
}

pub fn Reader.object(edit self, number: u8) -> ObjectId fails Reject {
  contents = @required(:context, number)
  if contents.size != 4 { fail :invalid_tag }
  id = Int(big_endian_u32(contents))
  ObjectId { object_type: u16(id / (1 << 22)), instance: id % (1 << 22) }
}

// Returns the encoded values between an opening tag and the closing tag that matches it.
pub fn Reader.enclosed(edit self, number: u8) -> [u8] fails Reject {
  _ = @required(:opening, number)
  values = @input.rest
  var depth = 0
  while depth > 0 or not @is_at(:closing, number) {
    match @next().form {
      :opening => depth += 1
      :closing if depth == 0 => fail :invalid_tag
      :closing => depth -= 1
      :application | :context => {}
    }
  }

  size = values.size - @input.remaining()
  _ = @next()
  values[..size]
}

pub fn is_null(encoded: [u8]) -> Bool { encoded == application(:null) }

// Returns none unless the bytes are exactly one Boolean.
pub fn boolean_from(encoded: [u8]) -> Bool? {
  if encoded == application(:boolean(true)) { return true }
  if encoded == application(:boolean(false)) { return false }
  none
}

// Returns none unless the bytes are exactly one REAL.
pub fn real_from(encoded: [u8]) -> F32? {
  if encoded.size != 5 or encoded[0] != ((real_tag << 4) | 4) { return none }
  F32.from_bits(try encoded.be32(1))
}

// An Unsigned or an Enumerated can have any length, so it may not fit in 32 bits.
pub type Number = fits(u32) | too_large

// Returns none unless the bytes are exactly one Unsigned.
pub fn unsigned_from(encoded: [u8]) -> Number? { number_from(encoded, unsigned_tag) }

// Returns none unless the bytes are exactly one Enumerated.
pub fn enumerated_from(encoded: [u8]) -> Number? { number_from(encoded, enumerated_tag) }

fn number_from(encoded: [u8], tag: TagNumber) -> Number? {
  var reader = Reader(encoded)
  contents = reader.required(:application, tag) catch _ { return none }
  if contents.is_empty() or not reader.is_at_end() { return none }
  number = big_endian_u32(contents) catch _ { return :too_large }
  :fits(number)
}
