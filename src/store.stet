// The cruise's folder, which carries casts from one run to the next.
//
//   pending.json    the parts of each held cast, and which casts are finished
//   archive/7.json  the parts that cast 7 was finished from, to compare late copies with
//   profiles/7.csv  the profile of cast 7
//
// A run saves pending.json last, and trusts a cast's archive only if that says it's finished. So a
// run that's cut short loses nothing, and can be repeated. It may leave the profile of a cast
// that's still held, which the next commit removes. A new folder gets an empty pending.json before
// its first archive, so an archive without that file means that it was lost.
import io
import json { Json }
import ./casts { Cast }
import ./labels { CastNumber }
import ./parts { Ordinal }
import ./processing
import ./profiles { Profile }

type Entry = held(Cast) | finished
data Pending { casts: Map<CastNumber, Entry> = Map() }
Pending is Json { is_saved = true }

// `number` is none in an archive from before numbers were saved.
data Archive { number: CastNumber? = none, cast: Cast }
Archive is Json { is_saved = true }

pub data Unreadable { file: Text, reason: Text }

Unreadable is Shown {
  fn text(self) -> Text { "{@file} can't be read: {@reason}" }
}

// A finished cast's archive is missing or damaged. One that the disk only failed to read isn't
// lost.
pub data LostArchive { cause: Unreadable }

LostArchive is Shown {
  fn text(self) -> Text { "{@cause}; restore the archive or discard the cast" }
}

pub data LostPending {}

LostPending is Shown {
  fn text(self) -> Text {
    "pending.json is missing, but the folder has archived casts; "
      + "restore it or read the mail into a new folder"
  }
}

// Whether this run has read or saved an archive of the cast that has all of these parts.
spec fn is_archived(number: CastNumber, cast: Cast) -> Bool {
  (any Store.read_archive(_, asked) returned saved { asked == number and saved.includes(cast) })
    or any Store.save_finished(_, given, saved, _) returned _ {
      given == number and saved.includes(cast)
    }
}

// Whether this run has read the cast's archive, and no profile can be made from it.
pub spec fn is_unusable(number: CastNumber) -> Bool {
  any Store.read_archive(_, asked) returned saved {
    asked == number and not (processing.profile(saved) succeeds)
  }
}

// Whether this run has found the cast's archive to be missing or damaged.
pub spec fn is_lost(number: CastNumber) -> Bool {
  any Store.read_archive(_, asked) failed LostArchive(_) { asked == number }
}

// Whether all of these parts will be on disk after a commit.
pub spec fn Store.keeps(self, number: CastNumber, cast: Cast) -> Bool {
  match @pending.casts.get(number) {
    some(:held(held)) => held.includes(cast)
    some(:finished) => is_archived(number, cast)
    none => false
  }
}

// Whether it still has all that `earlier` had of a cast.
pub spec fn Store.has_lost_nothing(self, earlier: Store, number: CastNumber) -> Bool {
  match earlier.pending.casts.get(number) {
    some(:held(had)) => @keeps(number, had)
    some(:finished) => @is_finished(number)
      or any Store.read_archive(_, asked) returned had { asked == number and @keeps(number, had) }
    none => true
  }
}

pub spec fn Store.has_same_entry(self, earlier: Store, number: CastNumber) -> Bool {
  identical(@pending.casts.get(number), earlier.pending.casts.get(number))
}

pub spec fn Store.differs_only_in(self, earlier: Store, number: CastNumber) -> Bool {
  every other: CastNumber { other == number or @has_same_entry(earlier, other) }
}

// Other runs wait for as long as this is open. A change lasts only after `commit`.
pub type Store { folder: Path, pending: Pending, lock: io.Lock }
  // A cast only becomes finished once it's complete, and its archive and its profile are saved.
  claim every method {
    every number: CastNumber {
      if @is_finished(number) and not (old self).is_finished(number) {
        any Store.save_finished(_, saved, cast, _) returned _ {
          saved == number and cast.is_complete()
        }
      }
    }
  }

pub fn Store.open(folder: Path) -> Store {
  lock = io.lock("{folder}/")
  io.sync(folder)  // A run that was cut short may have saved pending.json, but not durably.
  saved = io.read("{folder}/pending.json") catch io.Error { reason: :missing, .. } {
    if has_archive(folder) { fail LostPending {} }
    return Store { folder, pending: Pending {}, lock }
  }

  pending = json.decode_saved<Pending>(saved) catch e {
    fail Unreadable { file: "pending.json", reason: "{e}" }
  }

  Store { folder, pending, lock }
}

fn has_archive(folder: Path) -> Bool {
  names = io.list_names("{folder}/archive") catch io.Error { reason: :missing | :not_folder, .. } {
    return false
  }

  names.any(name => name.strip_suffix(".json")?.parse_digits(10) is not none)
}

pub fn Store.numbers(self) -> List<CastNumber> { @pending.casts.keys() }

pub fn Store.held_numbers(self) -> List<CastNumber> {
  @pending.casts.filter_map((number, entry) => if entry is :held(_) { number } else { none })
}

pub fn Store.is_finished(self, number: CastNumber) -> Bool {
  @pending.casts.get(number) is some(:finished)
}

// Returns all that has been read of a cast, which may be nothing.
pub fn Store.cast(self, number: CastNumber) -> Cast {
  entry = @pending.casts.get(number) else return Cast.new()
  match entry {
    :held(cast) => cast
    :finished => @read_archive(number)
  }
}

fn Store.read_archive(self, number: CastNumber) -> Cast {
  claim if succeeds { result.is_complete() }

  file = "archive/{number}.json"
  saved = io.read(@archive_path(number)) catch e {
    if e.reason is :missing | :not_folder | :is_folder { fail lost_archive(file, "{e}") }
    fail Unreadable { file, reason: "{e}" }
  }

  archive = json.decode_saved<Archive>(saved) catch e { fail lost_archive(file, "{e}") }
  if archive.number is some(other) and other != number {
    fail lost_archive(file, "it's the archive of cast {other}")
  }

  if not archive.cast.is_whole() { fail lost_archive(file, "its parts aren't a whole cast") }
  archive.cast
}

fn lost_archive(file: Str, reason: Str) -> LostArchive {
  LostArchive { cause: Unreadable { file, reason } }
}

// Returns the cast with the parts that arrived, and how many of those are new.
pub fn Store.add(edit self, number: CastNumber, arrived: Cast) -> (Cast, Int) {
  claim @differs_only_in(old self, number)
  claim if succeeds {
    @keeps(number, arrived) and @has_lost_nothing(old self, number)
  }

  var cast = @cast(number)
  new_parts = arrived.parts.count(part => not cast.parts.has(part))
  spec had = cast
  cast.merge(arrived)
  prove if @is_finished(number) and cast.is_complete() { had.includes(cast) } by {
    casts.complete_cast_cannot_grow(had, cast)
  }

  @put(number, cast)
  (cast, new_parts)
}

// Holds a cast that an earlier release finished, if it can't be processed by today's rules.
pub fn Store.recheck(edit self, number: CastNumber) {
  claim @differs_only_in(old self, number)
  claim @has_lost_nothing(old self, number)
  claim @has_same_entry(old self, number) or is_unusable(number)

  if not @is_finished(number) { return }
  cast = @read_archive(number)
  _ = processing.profile(cast) catch _ {
    @pending.casts[number] = :held(cast)
    return
  }
}

// Drops every copy of a held cast's part, and returns the rest. Returns none if there was no copy.
pub fn Store.discard(edit self, number: CastNumber, part: Ordinal) -> Cast? {
  claim @differs_only_in(old self, number)
  claim if succeeds and result is some(rest) {
    @keeps(number, rest)
      and (old self).pending.casts.get(number) is some(:held(had))
      and every kept in had.parts { rest.parts.has(kept) == (kept.place.number != part) }
  }

  claim if succeeds and result is none { identical(@pending, old @pending) }

  some(:held(held)) = @pending.casts.get(number) else return none
  var cast = copy held
  if not cast.discard(part) { return none }

  // Without a stray part, the rest may be a whole cast.
  @put(number, cast)
  cast
}

// Finishes the cast if it can be processed, and otherwise holds it.
fn Store.put(edit self, number: CastNumber, cast: Cast) {
  claim @differs_only_in(old self, number)
  claim if succeeds { @is_finished(number) == (processing.profile(cast) succeeds) }
  claim if succeeds {
    @keeps(number, cast) or ((old self).is_finished(number) and @is_finished(number))
  }

  profile = processing.profile(cast) catch _ {
    @pending.casts[number] = :held(cast)
    return
  }

  // A cast that stays finished has the same parts as before, since any new one would conflict.
  if @is_finished(number) and io.exists(@profile_path(number)) { return }

  @ensure_pending_file()
  @save_finished(number, cast, profile)
  @pending.casts[number] = :finished
}

fn Store.ensure_pending_file(self) {
  claim before io.save(path, _, _) {
    path == @pending_path() and any io.exists(asked) returned false { asked == path }
  }

  claim if succeeds {
    (any io.exists(path) returned true { path == @pending_path() })
      or any io.save(path, _, _) returned _ { path == @pending_path() }
  }

  if not io.exists(@pending_path()) { io.save(@pending_path(), pending_text(Pending {})) }
}

fn Store.save_finished(self, number: CastNumber, cast: Cast, profile: Profile) {
  proved require cast.is_complete(), processing.profile(cast) returns own and own == profile
  claim before io.save(path, bytes, _) {
    (path == @archive_path(number) and bytes == archive_text(number, cast).bytes)
      or (path == @profile_path(number) and bytes == profile.csv().bytes)
  }

  claim if succeeds {
    any io.save(path, _, _) returned _ { path == @archive_path(number) }
  }

  claim if succeeds {
    any io.save(path, _, _) returned _ { path == @profile_path(number) }
  }

  io.make_folders("{@folder}/archive")
  io.save(@archive_path(number), archive_text(number, cast))
  io.make_folders("{@folder}/profiles")
  io.save(@profile_path(number), profile.csv())
}

fn archive_text(number: CastNumber, cast: Cast) -> Text {
  json.pretty(json.encode(Archive { number, cast }))
}

pub fn Store.forget(edit self, number: CastNumber) {
  claim @differs_only_in(old self, number)

  io.remove(@profile_path(number))
  _ = @pending.casts.swap_remove(number)
}

pub fn Store.commit(self) {
  // Just the profiles of the held casts are removed, and before anything says that they're held.
  claim before io.remove(path, _) {
    any number, entry in @pending.casts { entry is :held(_) and path == @profile_path(number) }
  }

  claim before io.save(_, _, _) {
    every number, entry in @pending.casts {
      if entry is :held(_) {
        any io.remove(path, _) returned _ { path == @profile_path(number) }
      }
    }
  }

  claim if succeeds {
    any io.save(path, bytes, _) returned _ {
      path == @pending_path() and bytes == pending_text(@pending).bytes
    }
  }

  for number in @held_numbers() { io.remove(@profile_path(number), durable: false) }
  io.sync("{@folder}/profiles")
  io.save(@pending_path(), pending_text(@pending))
}

fn pending_text(pending: Pending) -> Text { json.pretty(json.encode(pending)) }

fn Store.pending_path(self) -> Path { "{@folder}/pending.json" }
fn Store.archive_path(self, number: CastNumber) -> Path { "{@folder}/archive/{number}.json" }
fn Store.profile_path(self, number: CastNumber) -> Path { "{@folder}/profiles/{number}.csv" }
