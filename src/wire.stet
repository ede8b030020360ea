// Frames as bytes, so that the cost of the records is measured and not estimated.
//
// A frame is its sender, its receiver, a restart count for each controller, its kind and its body.
// An address or a kind is one byte. Other numbers are LEB128 varints, and a list begins with its
// size.
import cursor { Cursor }
import leb128
import ./frame { Body, Frame, Holding }
import ./group { Choice, Id, Word }
import ./history { Excerpt }
import ./link { Arrivals }

pub data Encoded {
  bytes: List<u8>,
  restart_bytes: Size,         // How many of them are restart counts.
  record_bytes: Size,          // How many are records, or say which records have arrived.
  checkpoint_bytes: Size = 0,  // How many tell of checkpoints.
}

pub type Malformed {}

type Kind = messages | message_receipt | records | record_receipt | question | answer | restart_news

// This is set in the kind's byte if the frame tells of any checkpoint. Otherwise the counts that
// would tell of one are left out, so they cost nothing until a checkpoint has been written.
const checkpoint_flag: u8 = 0x80

pub fn encode(frame: Frame) -> Encoded {
  var writer = Writer {
    bytes: [u8(frame.from), u8(frame.to)],
    has_checkpoints: frame.body.tells_of_checkpoints(),
  }

  for count in frame.restarts { writer.number(count) }
  restart_bytes = writer.bytes.size - 2
  writer.body(frame.body)
  Encoded {
    bytes: writer.bytes,
    restart_bytes,
    record_bytes: writer.record_bytes,
    checkpoint_bytes: writer.checkpoint_bytes,
  }
}

type Writer {
  bytes: List<u8>,
  has_checkpoints: Bool,
  record_bytes: Size = 0,
  checkpoint_bytes: Size = 0,
}

fn Writer.body(edit self, body: Body) {
  match body {
    :messages(first, words, excerpts) => {
      @kind(:messages)
      @number(first)
      @number(words.size)
      for word in words { @number(word) }
      @excerpts(excerpts)
    }
    :message_receipt(arrivals, holdings) => {
      @kind(:message_receipt)
      @arrivals(arrivals)
      @holdings(holdings)
    }
    :records(excerpts) => {
      @kind(:records)
      @excerpts(excerpts)
    }
    :record_receipt(holdings) => {
      @kind(:record_receipt)
      @holdings(holdings)
    }
    :question => @kind(:question)
    :answer(is_intact, arrivals, excerpts) => {
      @kind(:answer)
      @bytes.push(u8(Int(is_intact)))
      @arrivals(arrivals)
      @excerpts(excerpts)
    }
    :restart_news => @kind(:restart_news)
  }
}

fn Writer.number(edit self, number: Size) { leb128.put(edit @bytes, u64(number)) }

fn Writer.kind(edit self, kind: Kind) {
  @bytes.push(u8(Int(kind)) | if @has_checkpoints { checkpoint_flag } else { 0 })
}

fn Writer.checkpoint_count(edit self, count: Size) {
  if not @has_checkpoints { return }
  start = @bytes.size
  @number(count)
  @checkpoint_bytes += @bytes.size - start
}

fn Writer.arrivals(edit self, arrivals: Arrivals) {
  @number(arrivals.count)
  @checkpoint_count(arrivals.forgotten)
}

fn Writer.holdings(edit self, holdings: [Holding]) {
  start = @bytes.size
  @number(holdings.size)
  for holding in holdings {
    @bytes.push(u8(holding.owner))
    @number(holding.count)
  }

  @record_bytes += @bytes.size - start
}

fn Writer.excerpts(edit self, excerpts: [Excerpt]) {
  list_start = @bytes.size
  @number(excerpts.size)
  @record_bytes += @bytes.size - list_start

  for excerpt in excerpts {
    @checkpoint_count(excerpt.forgotten)
    start = @bytes.size
    @bytes.push(u8(excerpt.owner))
    @number(excerpt.safe)
    @number(excerpt.first)
    @number(excerpt.choices.size)
    for choice in excerpt.choices { @number(code_of(choice)) }
    @number(excerpt.holders.size)
    for holder in excerpt.holders { @bytes.push(u8(holder)) }

    // An excerpt with no records is only there to tell of a checkpoint.
    size = @bytes.size - start
    if excerpt.choices.is_empty() { @checkpoint_bytes += size } else { @record_bytes += size }
  }
}

// The lowest bit tells the two kinds of choice apart, so most take one byte.
fn code_of(choice: Choice) -> Size {
  match choice {
    :message(from) => from * 2
    :reading(word) => Int(word) * 2 + 1
  }
}

// Reads a frame of a group of `size` controllers.
pub fn decode(bytes: [u8], size: Size) -> Frame fails Malformed {
  var reader = Reader { input: cursor.new(bytes), size }
  frame = reader.frame() catch cursor.Error(_) { fail Malformed {} }
  if not reader.input.is_at_end() { fail Malformed {} }
  frame
}

type Reader { input: Cursor, size: Size, has_checkpoints: Bool = false }

fn Reader.frame(edit self) -> Frame {
  from = @id()
  to = @id()
  var restarts = List<Size>()
  for _ in 0..@size { restarts.push(@number()) }
  Frame { from, to, restarts, body: @body() }
}

fn Reader.body(edit self) -> Body {
  code = @input.u8()
  @has_checkpoints = code & checkpoint_flag != 0
  match Kind.all.get(code & ~checkpoint_flag) else fail Malformed {} {
    :messages => :messages(@number(), @list((edit reader) => reader.word()), @excerpts())
    :message_receipt => :message_receipt(@arrivals(), @holdings())
    :records => :records(@excerpts())
    :record_receipt => :record_receipt(@holdings())
    :question => :question
    :answer => :answer(@input.u8() != 0, @arrivals(), @excerpts())
    :restart_news => :restart_news
  }
}

fn Reader.arrivals(edit self) -> Arrivals {
  Arrivals { count: @number(), forgotten: @checkpoint_count() }
}

fn Reader.holdings(edit self) -> List<Holding> {
  @list((edit reader) => Holding { owner: reader.id(), count: reader.number() })
}

fn Reader.excerpts(edit self) -> List<Excerpt> { @list((edit reader) => reader.excerpt()) }

fn Reader.excerpt(edit self) -> Excerpt {
  Excerpt {
    forgotten: @checkpoint_count(),
    owner: @id(),
    safe: @number(),
    first: @number(),
    choices: @list((edit reader) => reader.choice()),
    holders: @list((edit reader) => reader.id()),
  }
}

fn Reader.choice(edit self) -> Choice {
  code = @number()
  if code % 2 == 0 { return :message(@member(code / 2)) }
  :reading(Word.of(code / 2) else fail Malformed {})
}

fn Reader.list<T, E>(edit self, item: fn(edit Reader) -> T fails E) -> List<T> {
  var items = List<T>()
  for _ in 0..@number() { items.push(item(edit self)) }
  items
}

fn Reader.number(edit self) -> Size { @input.varint_size() }

fn Reader.checkpoint_count(edit self) -> Size {
  if @has_checkpoints { @number() } else { 0 }
}

fn Reader.word(edit self) -> Word { Word.of(@number()) else fail Malformed {} }

fn Reader.id(edit self) -> Id {
  address = @input.u8()
  @member(address)
}

fn Reader.member(self, number: Size) -> Id {
  if number >= @size { fail Malformed {} }
  Id.of(number) else fail Malformed {}
}
