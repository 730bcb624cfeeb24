// The cruise's folder, which carries casts from one run to the next.
//
//   pending.json    the parts of each held cast, and which casts are finished
//   archive/7.json  the parts that cast 7 was finished from, to compare late copies with
//   profiles/7.csv  the profile of cast 7
//
// A run saves pending.json last, and trusts a cast's archive only if that says it's finished. So a
// run that's cut short loses nothing, and can be repeated. It may leave the profile of a cast
// that's still held, which the next commit removes.
import io
import json { Json }
import ./casts { Cast }
import ./mail { CastNumber }
import ./profiles { Profile }

type Entry = held(Cast) | finished
data Pending { casts: Map<CastNumber, Entry> = Map() }
Pending is Json { is_saved = true }

// `number` is none in an archive from before numbers were saved.
data Archive { number: CastNumber? = none, cast: Cast }
Archive is Json { is_saved = true }

pub data Unreadable { file: Text, reason: Text }

Unreadable is Shown {
  fn text(self) -> Text { "{@file} can't be read: {@reason}" }
}

// Other runs wait for as long as this is open.
pub type Store { folder: Path, pending: Pending, lock: io.Lock }
  // A cast only becomes finished once it's complete, and its archive and its profile are saved.
  claim every method {
    every number: CastNumber {
      if @is_finished(number) and not (old self).is_finished(number) {
        any Store.save_finished(_, saved, cast, _) returned _ {
          saved == number and cast.is_complete()
        }
      }
    }
  }

pub fn Store.open(folder: Path) -> Store {
  lock = io.lock("{folder}/")
  io.sync(folder)  // A run that was cut short may have saved pending.json, but not durably.
  saved = io.read("{folder}/pending.json") catch io.Error { reason: :missing, .. } {
    return Store { folder, pending: Pending {}, lock }
  }

  pending = json.decode_saved<Pending>(saved) catch e {
    fail Unreadable { file: "pending.json", reason: "{e}" }
  }

  Store { folder, pending, lock }
}

pub fn Store.numbers(self) -> List<CastNumber> { @pending.casts.keys() }

pub fn Store.held_numbers(self) -> List<CastNumber> {
  @pending.casts.filter_map((number, entry) => if entry is :held(_) { number } else { none })
}

pub fn Store.is_finished(self, number: CastNumber) -> Bool {
  @pending.casts.get(number) is some(:finished)
}

// Returns all that has been read of a cast, which may be nothing.
pub fn Store.cast(self, number: CastNumber) -> Cast {
  entry = @pending.casts.get(number) else return Cast.new()
  match entry {
    :held(cast) => cast
    :finished => @read_archive(number)
  }
}

fn Store.read_archive(self, number: CastNumber) -> Cast {
  claim if succeeds { result.is_complete() }

  file = "archive/{number}.json"
  archive = json.decode_saved<Archive>(io.read(@archive_path(number))) catch e {
    fail Unreadable { file, reason: "{e}" }
  }

  if archive.number is some(other) and other != number {
    fail Unreadable { file, reason: "it's the archive of cast {other}" }
  }

  if not archive.cast.is_whole() {
    fail Unreadable { file, reason: "its parts aren't a whole cast" }
  }

  archive.cast
}

// Finishes the cast if it can be processed, and otherwise holds it. This lasts only after `commit`.
pub fn Store.put(edit self, number: CastNumber, cast: Cast) {
  claim if succeeds { @is_finished(number) == (cast.profile() succeeds) }

  profile = cast.profile() catch _ {
    @pending.casts[number] = :held(cast)
    return
  }

  // A cast that stays finished has the same parts as before, since any new one would conflict.
  if @is_finished(number) and io.exists(@profile_path(number)) { return }

  @save_finished(number, cast, profile)
  @pending.casts[number] = :finished
}

fn Store.save_finished(self, number: CastNumber, cast: Cast, profile: Profile) {
  proved require cast.is_complete(), cast.profile() returns own and own == profile
  claim before io.save(path, bytes, _) {
    (path == @archive_path(number) and bytes == archive_text(number, cast).bytes)
      or (path == @profile_path(number) and bytes == profile.csv().bytes)
  }

  claim if succeeds {
    any io.save(path, _, _) returned _ { path == @archive_path(number) }
  }

  claim if succeeds {
    any io.save(path, _, _) returned _ { path == @profile_path(number) }
  }

  io.make_folders("{@folder}/archive")
  io.save(@archive_path(number), archive_text(number, cast))
  io.make_folders("{@folder}/profiles")
  io.save(@profile_path(number), profile.csv())
}

fn archive_text(number: CastNumber, cast: Cast) -> Text {
  json.pretty(json.encode(Archive { number, cast }))
}

pub fn Store.forget(edit self, number: CastNumber) {
  io.remove(@profile_path(number))
  _ = @pending.casts.swap_remove(number)
}

pub fn Store.commit(self) {
  // Just the profiles of the held casts are removed, and before anything says that they're held.
  claim before io.remove(path, _) {
    any number, entry in @pending.casts { entry is :held(_) and path == @profile_path(number) }
  }

  claim before io.save(_, _, _) {
    every number, entry in @pending.casts {
      if entry is :held(_) {
        any io.remove(path, _) returned _ { path == @profile_path(number) }
      }
    }
  }

  for number in @held_numbers() { io.remove(@profile_path(number), durable: false) }
  io.sync("{@folder}/profiles")
  io.save("{@folder}/pending.json", json.pretty(json.encode(@pending)))
}

fn Store.archive_path(self, number: CastNumber) -> Path { "{@folder}/archive/{number}.json" }
fn Store.profile_path(self, number: CastNumber) -> Path { "{@folder}/profiles/{number}.csv" }
