// Lets workers share a folder. A worker saves only while it holds the folder's lock, and has listed
// the folder since it took it, so two can't each save their own file under one revision. Listing a
// large folder costs far more than saving a file, so a worker's saves share the lock and a listing.
import error
import io
import tasks
import ./archive { Archive, Contents }
import ./results { FileId, RevisionId }

type State = closed | open(Contents) | failed(io.Error)

pub type Lease {
  state: State = :closed,
  is_asked_for: Bool = false,
  saving: Set<RevisionId> = Set(),   // the revisions whose saves are under way
  touched: Set<RevisionId> = Set(),  // the revisions for which the listing may be out of date
}

pub fn Lease.new() -> Lease { Lease {} }

pub shared port Saving = Lease { is_wanted, open, close, enter, leave }

// Keeps the folder locked until it's dropped. `found` is what the folder has under this revision.
pub unique type Permit { id: FileId, pub readonly found: List<FileId> } cleanup Saving.leave(id)

const asked = tasks.Notify.new()
const opened = tasks.Notify.new()

// Fails if the folder can't be locked or listed.
pub fn wait_to_save(id: FileId) -> Permit {
  :ok(found) = opened.wait_for_item(() => {
    entered = Saving.enter(id)
    if entered is none { asked.wake_all() }
    entered
  }) else fail error.other("the worker is stopping")

  Permit { id, found }
}

// Runs until it's canceled.
pub fn keep_lending(saved: Archive) {
  while asked.wait_until(() => Saving.is_wanted()) and not tasks.is_canceled() {
    _lock = saved.lock() catch e {
      _ = lend(:failed(e))
      continue
    }

    loop {
      listed: State = State.open(saved.list()) catch e { :failed(e) }
      if lend(listed) { break }
    }
  }
}

// Lets saves begin for a moment, and returns whether they've all ended by then. A larger folder
// gets longer, so that listing it takes a small share of the time.
fn lend(take state: State) -> Bool {
  span = if state is :open(found) { 10ms + 20us * found.size } else { 10ms }
  Saving.open(state)
  opened.wake_all()
  _ = tasks.uncanceled(forever, () => tasks.sleep(span))  // The lock has to outlast the saves.
  Saving.close()
}

fn Lease.is_wanted(self) -> Bool { @is_asked_for }

fn Lease.open(edit self, take state: State) {
  @state = state
  @is_asked_for = false
}

// Returns whether no save is under way.
fn Lease.close(edit self) -> Bool {
  @state = :closed

  // The next listing will show the saves that have ended, but may miss those that are under way.
  @touched = @saving
  @saving.is_empty()
}

// Returns none if this save has to wait for the next listing.
fn Lease.enter(edit self, id: FileId) -> List<FileId>? fails io.Error {
  if @state is :failed(e) { fail e }
  if @state is :open(found) and @touched.add(id.revision_id()) {
    @saving.add(id.revision_id())
    return found.under(id.revision_id())
  }

  @is_asked_for = true
  none
}

fn Lease.leave(edit self, id: FileId) { @saving.swap_remove(id.revision_id()) }
