// Frames as bytes, so that the cost of the records is measured and not estimated.
//
// A frame is its sender, its receiver, a restart count for each controller, its kind and its body.
// An address or a kind is one byte. Other numbers are LEB128 varints, and a list begins with its
// size.
import cursor { Cursor }
import leb128
import ./frame { Body, Frame, Holding }
import ./group { Choice, Id, Word }
import ./history { Excerpt }

pub data Encoded {
  bytes: List<u8>,
  restart_bytes: Size,  // How many of them are restart counts.
  record_bytes: Size,   // How many are records, or say which records have arrived.
}

pub type Malformed {}

type Kind = messages | message_receipt | records | record_receipt | question | answer | restart_news

pub fn encode(frame: Frame) -> Encoded {
  var bytes: List<u8> = [u8(frame.from), u8(frame.to)]
  for count in frame.restarts { put(edit bytes, count) }
  restart_bytes = bytes.size - 2

  var records = List<u8>()
  match frame.body {
    :messages(first, words, excerpts) => {
      put_kind(edit bytes, :messages)
      put(edit bytes, first)
      put(edit bytes, words.size)
      for word in words { put(edit bytes, word) }
      put_excerpts(edit records, excerpts)
    }
    :message_receipt(count, holdings) => {
      put_kind(edit bytes, :message_receipt)
      put(edit bytes, count)
      put_holdings(edit records, holdings)
    }
    :records(excerpts) => {
      put_kind(edit bytes, :records)
      put_excerpts(edit records, excerpts)
    }
    :record_receipt(holdings) => {
      put_kind(edit bytes, :record_receipt)
      put_holdings(edit records, holdings)
    }
    :question => put_kind(edit bytes, :question)
    :answer(is_intact, count, excerpts) => {
      put_kind(edit bytes, :answer)
      bytes.push(u8(Int(is_intact)))
      put(edit bytes, count)
      put_excerpts(edit records, excerpts)
    }
    :restart_news => put_kind(edit bytes, :restart_news)
  }

  bytes.extend(records)
  Encoded { bytes, restart_bytes, record_bytes: records.size }
}

fn put(edit out: List<u8>, number: Size) { leb128.put(edit out, u64(number)) }
fn put_kind(edit out: List<u8>, kind: Kind) { out.push(u8(Int(kind))) }

fn put_holdings(edit out: List<u8>, holdings: [Holding]) {
  put(edit out, holdings.size)
  for holding in holdings {
    out.push(u8(holding.owner))
    put(edit out, holding.count)
  }
}

fn put_excerpts(edit out: List<u8>, excerpts: [Excerpt]) {
  put(edit out, excerpts.size)
  for excerpt in excerpts {
    out.push(u8(excerpt.owner))
    put(edit out, excerpt.safe)
    put(edit out, excerpt.first)
    put(edit out, excerpt.choices.size)
    for choice in excerpt.choices { put(edit out, code_of(choice)) }
    put(edit out, excerpt.holders.size)
    for holder in excerpt.holders { out.push(u8(holder)) }
  }
}

// The lowest bit tells the two kinds of choice apart, so most take one byte.
fn code_of(choice: Choice) -> Size {
  match choice {
    :message(from) => from * 2
    :reading(word) => Int(word) * 2 + 1
  }
}

// Reads a frame of a group of `size` controllers.
pub fn decode(bytes: [u8], size: Size) -> Frame fails Malformed {
  var reader = Reader { input: cursor.new(bytes), size }
  frame = reader.frame() catch cursor.Error(_) { fail Malformed {} }
  if not reader.input.is_at_end() { fail Malformed {} }
  frame
}

type Reader { input: Cursor, size: Size }

fn Reader.frame(edit self) -> Frame {
  from = @id()
  to = @id()
  var restarts = List<Size>()
  for _ in 0..@size { restarts.push(@number()) }
  Frame { from, to, restarts, body: @body() }
}

fn Reader.body(edit self) -> Body {
  match Kind.all.get(@input.u8()) else fail Malformed {} {
    :messages => :messages(@number(), @list((edit reader) => reader.word()), @excerpts())
    :message_receipt => :message_receipt(@number(), @holdings())
    :records => :records(@excerpts())
    :record_receipt => :record_receipt(@holdings())
    :question => :question
    :answer => :answer(@input.u8() != 0, @number(), @excerpts())
    :restart_news => :restart_news
  }
}

fn Reader.holdings(edit self) -> List<Holding> {
  @list((edit reader) => Holding { owner: reader.id(), count: reader.number() })
}

fn Reader.excerpts(edit self) -> List<Excerpt> { @list((edit reader) => reader.excerpt()) }

fn Reader.excerpt(edit self) -> Excerpt {
  Excerpt {
    owner: @id(),
    safe: @number(),
    first: @number(),
    choices: @list((edit reader) => reader.choice()),
    holders: @list((edit reader) => reader.id()),
  }
}

fn Reader.choice(edit self) -> Choice {
  code = @number()
  if code % 2 == 0 { return :message(@member(code / 2)) }
  :reading(Word.of(code / 2) else fail Malformed {})
}

fn Reader.list<T, E>(edit self, item: fn(edit Reader) -> T fails E) -> List<T> {
  var items = List<T>()
  for _ in 0..@number() { items.push(item(edit self)) }
  items
}

fn Reader.number(edit self) -> Size { @input.varint_size() }
fn Reader.word(edit self) -> Word { Word.of(@number()) else fail Malformed {} }

fn Reader.id(edit self) -> Id {
  address = @input.u8()
  @member(address)
}

fn Reader.member(self, number: Size) -> Id {
  if number >= @size { fail Malformed {} }
  Id.of(number) else fail Malformed {}
}
