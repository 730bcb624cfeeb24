// Reads a day's mailbox, and sorts the parts in it by cast.
import io
import system
import extra/mbox
import ./casts { Cast }
import ./labels { CastNumber, Label }
import ./mail
import ./parts { Chunk, Damage, Part }

// `message` counts from 1.
pub data Refusal { message: Int, reason: Reason }

pub type Reason =
  | damaged(Label, Damage)
  | contradicted(Label, other_subject: Text)
  | unlabeled(subject: Text)

pub data Delivery {
  casts: Map<CastNumber, Cast> = Map(),
  messages: Int = 0,
  unrelated_messages: Int = 0,
  intact_parts: Int = 0,  // including duplicates
  refusals: List<Refusal> = [],
}

// Reads standard input if there's no path.
pub fn read(path: Path?) -> Delivery {
  var input = io.reader_or_stdin(path), reader = mbox.Reader.new(), delivery = Delivery {}
  reader.max_message_bytes = system.no_limit
  while reader.next(() => input.next()) is some(message) { delivery.add_message(message.bytes) }
  delivery
}

fn Delivery.add_message(edit self, bytes: [u8]) {
  @messages += 1
  match mail.read(bytes) {
    :part(label, chunks) => @add_chunks(label, chunks)
    :contradicted(label, other_subject) => {
      @casts.get_or_insert(label.cast, Cast.new()).announce(label.place)
      @refuse(:contradicted(label, other_subject))
    }
    :unlabeled(subject) => @refuse(:unlabeled(subject))
    :unrelated => @unrelated_messages += 1
  }
}

spec fn Delivery.has_part(self, number: CastNumber, part: Part) -> Bool {
  @casts.get(number) is some(cast) and cast.parts.has(part)
}

spec fn is_intact_in(chunks: [Chunk], label: Label, part: Part) -> Bool {
  any chunk in chunks { chunk.check(label.place) returns checked and checked == part }
}

// Each chunk counts as a copy of the part, so two that differ are a conflict.
fn Delivery.add_chunks(edit self, label: Label, chunks: [Chunk]) {
  // The intact chunks go to the cast that the label names. Nothing else is added, or lost.
  claim every number: CastNumber {
    every part: Part {
      @has_part(number, part)
        == ((old self).has_part(number, part)
          or (number == label.cast and is_intact_in(chunks, label, part)))
    }
  }

  @casts.get_or_insert(label.cast, Cast.new()).announce(label.place)
  if chunks.is_empty() { @refuse(:damaged(label, :no_chunk)) }
  for at, chunk in chunks {
    invariant @casts.has(label.cast)
    invariant every number: CastNumber {
      every part: Part {
        @has_part(number, part)
          == ((old self).has_part(number, part)
            or (number == label.cast and is_intact_in(chunks[..at], label, part)))
      }
    }

    intact = chunk.check(label.place) catch damage {
      @refuse(:damaged(label, damage))
      continue
    }

    @intact_parts += 1
    _ = @casts[label.cast].add(intact)
  }
}

fn Delivery.refuse(edit self, take reason: Reason) {
  @refusals.push(Refusal { message: @messages, reason })
}
