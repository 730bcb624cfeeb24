// Reads a day's mailbox, and sorts the parts in it by cast.
import io
import system
import extra/mbox
import ./casts { Cast }
import ./mail { CastNumber, Label }
import ./parts { Chunk, Damage }

// `message` counts from 1.
pub data Refusal { message: Int, reason: Reason }
pub type Reason = damaged(Label, Damage) | unlabeled(subject: Text)

pub data Delivery {
  casts: Map<CastNumber, Cast> = Map(),
  messages: Int = 0,
  unrelated_messages: Int = 0,
  intact_parts: Int = 0,  // including duplicates
  refusals: List<Refusal> = [],
}

// Reads standard input if there's no path.
pub fn read(path: Path?) -> Delivery {
  var input = io.reader_or_stdin(path), reader = mbox.Reader.new(), delivery = Delivery {}
  reader.max_message_bytes = system.no_limit
  while reader.next(() => input.next()) is some(message) { delivery.add_message(message.bytes) }
  delivery
}

fn Delivery.add_message(edit self, bytes: [u8]) {
  @messages += 1
  match mail.read(bytes) {
    :part(label, chunks) => @add_chunks(label, chunks)
    :unlabeled(subject) => @refuse(:unlabeled(subject))
    :unrelated => @unrelated_messages += 1
  }
}

// Each chunk counts as a copy of the part, so two that differ are a conflict.
fn Delivery.add_chunks(edit self, label: Label, chunks: [Chunk]) {
  @casts.get_or_insert(label.cast, Cast.new()).announce(label.place)
  if chunks.is_empty() { @refuse(:damaged(label, :no_chunk)) }
  for chunk in chunks {
    part = chunk.check(label.place) catch damage {
      @refuse(:damaged(label, damage))
      continue
    }

    @intact_parts += 1
    _ = @casts[label.cast].add(part)
  }
}

fn Delivery.refuse(edit self, take reason: Reason) {
  @refusals.push(Refusal { message: @messages, reason })
}
