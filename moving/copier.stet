// Copies a move's folders to the target, a batch at a time.

import ../storage/intent { Phase, Terms }
import ../storage/store { Draft, Store }
import ./manifest { Manifest, Run, Task }
import ./specs { copied, does_all }
import ./steps { progress_of }

pub type BatchSectors = Size where it >= 1

// Copies the next batch, and saves the new position in the same write.
pub fn copy_batch(
  edit source: Store,
  edit target: Store,
  terms: Terms,
  manifest: Manifest,
  batch: BatchSectors,
) {
  spec start = copied(old target, terms.id)

  // The position only moves past units whose tasks are saved with it, and `complete` is only saved
  // at the end of the manifest.
  claim Store.record never called
  claim before Store.advance(_, _, _, saved, draft) {
    any Manifest.tasks(_, from, to) returned tasks {
      from == start and to == saved.copied and does_all(draft.edits, tasks)
    }
  }

  claim before Store.advance(_, _, saved_phase, saved, _) {
    saved.copied == min(start + batch, manifest.units)
      and (saved_phase == :complete) == (saved.copied == manifest.units)
  }

  claim if succeeds {
    copied(target, terms.id) == min(start + batch, manifest.units)
  }

  // This is the most that an interruption can waste, in names and sectors, and in bytes read.
  claim draft_of.calls.size <= 1
  claim before draft_of(_, _, tasks) {
    start > manifest.units or tasks.sum(task => task.units()) <= batch
  }

  claim if start <= manifest.units {
    source.traffic().bytes_read - (old source).traffic().bytes_read <= 512 * batch
  }

  var progress = copy progress_of(target, terms)
  end = min(progress.copied + batch, manifest.units)
  draft = draft_of(edit source, edit target, manifest.tasks(progress.copied, end))
  progress.copied = end
  phase: Phase = if end == manifest.units { :complete } else { :copying }
  target.advance(terms.id, phase, progress, draft)
}

// Copies the tasks' contents to the target's free sectors, and returns the edits that will use
// them.
fn draft_of(edit source: Store, edit target: Store, take tasks: List<Task>) -> Draft {
  claim if succeeds { does_all(result.edits, old tasks) }
  claim source.traffic().bytes_read - (old source).traffic().bytes_read
    <= 512 * (old tasks).sum(task => task.units())

  // Each file gets the bytes that were just read from its own run of sectors.
  claim before Store.append_without_room_check(_, _, file, contents) {
    last Store.read_run(_, sector, size) returned bytes
      and bytes == contents
      and (old tasks).has(:contents(Run { file, sector, size }))
  }

  var draft = Draft.new()
  for index, task in take tasks {
    invariant source.traffic().bytes_read - (old source).traffic().bytes_read
      <= 512 * (old tasks)[..index].sum(done => done.units())

    match take task {
      :new_node(create, link) => {
        draft.add(create)
        draft.add(link)
      }
      :hard_link(link) => draft.add(link)
      :contents(run) => {
        contents = source.read_run(run.sector, run.size)
        target.append_without_room_check(edit draft, run.file, contents)
      }
    }
  }

  draft
}
