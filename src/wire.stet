// Frames as bytes, so that the cost of the records is measured and not estimated.
//
// A frame is its sender, its receiver, its kind, its restart counts and its body.
// An address or a kind is one byte. Other numbers are LEB128 varints, and a list begins with its
// size.
import cursor { Cursor }
import leb128
import ./frame { Body, Holding }
import ./group { Choice, Id, Word }
import ./history { Excerpt }
import ./link { Arrivals }
import ./wire_frame { Counts, WireFrame }

pub data Encoded {
  bytes: List<u8>,
  restart_bytes: Size,         // How many of them are restart counts, or stand in for them.
  record_bytes: Size,          // How many are records, or say which records have arrived.
  checkpoint_bytes: Size = 0,  // How many tell of checkpoints.
}

pub type Malformed {}

type Kind = messages | message_receipt | records | record_receipt | question | answer | restart_news

const kind_mask: u8 = 0x07

// The next two bits of the kind's byte say which form the restart counts take.
type Form = full | sparse | zero | agreed

const form_shift = 3
const form_mask: u8 = 0x03

// The two after those are spare, so they carry the lowest bits of an agreed total. The rest of it
// then fits in one byte, even when every controller of the largest group has restarted.
const spare_shift = 5
const spare_bits = 2
const spare_mask = (1 << spare_bits) - 1

// This is set in the kind's byte if the frame tells of any checkpoint. Otherwise the counts that
// would tell of one are left out, so they cost nothing until a checkpoint has been written.
const checkpoint_flag: u8 = 0x80

pub fn encode(frame: WireFrame) -> Encoded {
  has_checkpoints = frame.body.tells_of_checkpoints()
  flags = flags_of(frame.counts) | if has_checkpoints { checkpoint_flag } else { 0 }
  var writer = Writer {
    bytes: [u8(frame.from), u8(frame.to), u8(Int(kind_of(frame.body))) | flags],
    has_checkpoints,
  }

  writer.counts(frame.counts)
  restart_bytes = writer.bytes.size - 3
  writer.body(frame.body)
  Encoded {
    bytes: writer.bytes,
    restart_bytes,
    record_bytes: writer.record_bytes,
    checkpoint_bytes: writer.checkpoint_bytes,
  }
}

fn kind_of(body: Body) -> Kind {
  match body {
    :messages(_, _, _) => :messages
    :message_receipt(_, _) => :message_receipt
    :records(_) => :records
    :record_receipt(_) => :record_receipt
    :question => :question
    :answer(_, _, _) => :answer
    :restart_news => :restart_news
  }
}

fn flags_of(counts: Counts) -> u8 {
  match counts {
    :full(_) => Form.full.flags()
    :sparse(_) => Form.sparse.flags()
    :zero => Form.zero.flags()
    :agreed(total, _) => Form.agreed.flags() | (u8(total & spare_mask) << spare_shift)
  }
}

fn Form.flags(self) -> u8 { u8(Int(self)) << form_shift }

type Writer {
  bytes: List<u8>,
  has_checkpoints: Bool,
  record_bytes: Size = 0,
  checkpoint_bytes: Size = 0,
}

// Whether `Writer.counts` takes fewer bytes for the sparse form than for the full one, when
// `restarted` of a group's `size` counts aren't zero. Those counts take the same bytes in both.
pub fn is_sparse_shorter(restarted: Size, size: Size) -> Bool {
  sparse_overhead = 1 + restarted  // A byte says how many there are, and each has an address.
  zeros = size - restarted         // The full form spends a byte on each of these.
  sparse_overhead < zeros
}

fn Writer.counts(edit self, counts: Counts) {
  match counts {
    :full(restarts) => for count in restarts { @number(count) }
    :sparse(restarts) => {
      @number(restarts.count(count => count > 0))
      for id, count in restarts {
        if count == 0 { continue }
        @bytes.push(u8(id))
        @number(count)
      }
    }
    :zero => {}
    :agreed(total, receiver) => {
      @number(total >> spare_bits)
      @number(receiver)
    }
  }
}

fn Writer.body(edit self, body: Body) {
  match body {
    :messages(first, words, excerpts) => {
      @number(first)
      @number(words.size)
      for word in words { @number(word) }
      @excerpts(excerpts)
    }
    :message_receipt(arrivals, holdings) => {
      @arrivals(arrivals)
      @holdings(holdings)
    }
    :records(excerpts) => @excerpts(excerpts)
    :record_receipt(holdings) => @holdings(holdings)
    :answer(is_intact, arrivals, excerpts) => {
      @bytes.push(u8(Int(is_intact)))
      @arrivals(arrivals)
      @excerpts(excerpts)
    }
    :question | :restart_news => {}
  }
}

fn Writer.number(edit self, number: Size) { leb128.put(edit @bytes, u64(number)) }

fn Writer.checkpoint_count(edit self, count: Size) {
  if not @has_checkpoints { return }
  start = @bytes.size
  @number(count)
  @checkpoint_bytes += @bytes.size - start
}

fn Writer.arrivals(edit self, arrivals: Arrivals) {
  @number(arrivals.count)
  @checkpoint_count(arrivals.forgotten)
}

fn Writer.holdings(edit self, holdings: [Holding]) {
  start = @bytes.size
  @number(holdings.size)
  for holding in holdings {
    @bytes.push(u8(holding.owner))
    @number(holding.count)
  }

  @record_bytes += @bytes.size - start
}

fn Writer.excerpts(edit self, excerpts: [Excerpt]) {
  list_start = @bytes.size
  @number(excerpts.size)
  @record_bytes += @bytes.size - list_start

  for excerpt in excerpts {
    @checkpoint_count(excerpt.forgotten)
    start = @bytes.size
    @bytes.push(u8(excerpt.owner))
    @number(excerpt.safe)
    @number(excerpt.first)
    @number(excerpt.choices.size)
    for choice in excerpt.choices { @number(code_of(choice)) }
    @number(excerpt.holders.size)
    for holder in excerpt.holders { @bytes.push(u8(holder)) }

    // An excerpt with no records is only there to tell of a checkpoint.
    size = @bytes.size - start
    if excerpt.choices.is_empty() { @checkpoint_bytes += size } else { @record_bytes += size }
  }
}

// The lowest bit tells the two kinds of choice apart, so most take one byte.
fn code_of(choice: Choice) -> Size {
  match choice {
    :message(from) => from * 2
    :reading(word) => Int(word) * 2 + 1
  }
}

// Reads a frame of a group of `size` controllers.
pub fn decode(bytes: [u8], size: Size) -> WireFrame fails Malformed {
  var reader = Reader { input: cursor.new(bytes), size }
  frame = reader.frame() catch cursor.Error(_) { fail Malformed {} }
  if not reader.input.is_at_end() { fail Malformed {} }
  frame
}

type Reader { input: Cursor, size: Size, has_checkpoints: Bool = false }

fn Reader.frame(edit self) -> WireFrame {
  from = @id()
  to = @id()
  code = @input.u8()
  WireFrame { from, to, counts: @counts(code), body: @body(code) }
}

fn Reader.counts(edit self, code: u8) -> Counts {
  match Form.all[(code >> form_shift) & form_mask] {
    :full => {
      var restarts = List<Size>()
      for _ in 0..@size { restarts.push(@number()) }
      :full(restarts)
    }
    :sparse => {
      var restarts: List<Size> = List.filled(@size, 0)
      for _ in 0..@number() {
        id = @id()
        restarts[id] = @number()
      }

      :sparse(restarts)
    }
    :zero => :zero
    :agreed => {
      lowest_bits = Int((code >> spare_shift) & spare_mask)
      total = Size.of((@number() << spare_bits) + lowest_bits) else fail Malformed {}
      :agreed(total, receiver: @number())
    }
  }
}

fn Reader.body(edit self, code: u8) -> Body {
  @has_checkpoints = code & checkpoint_flag != 0
  match Kind.all.get(code & kind_mask) else fail Malformed {} {
    :messages => :messages(@number(), @list((edit reader) => reader.word()), @excerpts())
    :message_receipt => :message_receipt(@arrivals(), @holdings())
    :records => :records(@excerpts())
    :record_receipt => :record_receipt(@holdings())
    :question => :question
    :answer => :answer(@input.u8() != 0, @arrivals(), @excerpts())
    :restart_news => :restart_news
  }
}

fn Reader.arrivals(edit self) -> Arrivals {
  Arrivals { count: @number(), forgotten: @checkpoint_count() }
}

fn Reader.holdings(edit self) -> List<Holding> {
  @list((edit reader) => Holding { owner: reader.id(), count: reader.number() })
}

fn Reader.excerpts(edit self) -> List<Excerpt> { @list((edit reader) => reader.excerpt()) }

fn Reader.excerpt(edit self) -> Excerpt {
  Excerpt {
    forgotten: @checkpoint_count(),
    owner: @id(),
    safe: @number(),
    first: @number(),
    choices: @list((edit reader) => reader.choice()),
    holders: @list((edit reader) => reader.id()),
  }
}

fn Reader.choice(edit self) -> Choice {
  code = @number()
  if code % 2 == 0 { return :message(@member(code / 2)) }
  :reading(Word.of(code / 2) else fail Malformed {})
}

fn Reader.list<T, E>(edit self, item: fn(edit Reader) -> T fails E) -> List<T> {
  var items = List<T>()
  for _ in 0..@number() { items.push(item(edit self)) }
  items
}

fn Reader.number(edit self) -> Size { @input.varint_size() }

fn Reader.checkpoint_count(edit self) -> Size {
  if @has_checkpoints { @number() } else { 0 }
}

fn Reader.word(edit self) -> Word { Word.of(@number()) else fail Malformed {} }

fn Reader.id(edit self) -> Id {
  address = @input.u8()
  @member(address)
}

fn Reader.member(self, number: Size) -> Id {
  if number >= @size { fail Malformed {} }
  Id.of(number) else fail Malformed {}
}
