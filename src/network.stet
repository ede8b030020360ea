// An unreliable network, which counts the bytes that it's given.
import random
import ./wire
import ./wire_frame { WireFrame }

// At 100, nothing would ever arrive.
pub type LossPercent = Int where 0 <= it <= 99

const usual_delay_ms = 10
const late_percent = 3
const late_delay_ms = 500  // This is long enough for a frame to outlive the run that sent it.
const repeat_percent = 2

// Every byte that's sent is in exactly one of the last six counts.
pub data Usage {
  frames: Size = 0,
  lost_frames: Size = 0,
  messages: Size = 0,  // What a reliable link would send anyway: headers, messages and receipts.
  attached_records: Size = 0,
  early_records: Size = 0,   // Whole frames that only carry records, or their receipts.
  restart_counts: Size = 0,  // Those on each frame, and whole frames that only carry them.
  pooling: Size = 0,
  checkpoints: Size = 0,
}

pub fn Usage.extra(self) -> Int {
  @attached_records + @early_records + @restart_counts + @pooling + @checkpoints
}

fn Usage.count(edit self, frame: WireFrame, encoded: wire.Encoded) {
  require encoded.restart_bytes + encoded.record_bytes + encoded.checkpoint_bytes
    <= encoded.bytes.size
  claim @messages + @extra() == old @messages + (old self).extra() + encoded.bytes.size

  @frames += 1
  @restart_counts += encoded.restart_bytes
  @checkpoints += encoded.checkpoint_bytes
  rest = encoded.bytes.size - encoded.restart_bytes - encoded.checkpoint_bytes
  match frame.body {
    :messages(_, _, _) | :message_receipt(_, _) => {
      @messages += rest - encoded.record_bytes
      @attached_records += encoded.record_bytes
    }
    :records(_) | :record_receipt(_) => @early_records += rest
    :question | :answer(_, _, _) => @pooling += rest
    :restart_news => @restart_counts += rest
  }
}

pub data Delivery { delay: Duration, bytes: List<u8> }

pub type Network { loss: LossPercent, rng: random.Rng, pub readonly usage: Usage = Usage {} }

pub fn Network.new(loss: LossPercent, rng: random.Rng) -> Network { Network { loss, rng } }

// Returns the copies of the frame that will arrive: usually one, but maybe none or two.
pub fn Network.transmit(edit self, frame: WireFrame) -> List<Delivery> {
  encoded = wire.encode(frame)
  @usage.count(frame, encoded)
  if @happens(@loss) {
    @usage.lost_frames += 1
    return []
  }

  var deliveries: List<Delivery> = [Delivery { delay: @delay(), bytes: encoded.bytes }]
  if @happens(repeat_percent) {
    deliveries.push(Delivery { delay: @delay(), bytes: encoded.bytes })
  }

  deliveries
}

fn Network.delay(edit self) -> Duration {
  longest = if @happens(late_percent) { late_delay_ms } else { usual_delay_ms }
  1ms * @rng.between(1, longest)
}

fn Network.happens(edit self, percent: Int) -> Bool { @rng.below(100) < percent }
