// Keeps the station's memory on disk. Each command is the whole of it, which is small, so a save
// that fails is made good by the next one.
import error
import tasks
import server/mailbox
import server/state_machine
import ./station { Memory }

// The pumps wait for a save, so one that takes longer than this counts as failed.
const save_limit = 500ms

type Query = everything
data Done {}
data NoRefusal {}  // The engine wants a type for refusals, but a save is never refused.

pub shared port Storage = state_machine.Machine<Memory, Memory, Query, Done, NoRefusal, Memory>

// Nothing can interrupt a wait for the engine's write, so another task does that waiting. It
// replies with the failure, if there was one.
pub shared port Saves = mailbox.Mailbox<Memory, error.Error?>

// Runs `work`, during which `load` and `save` use this folder.
pub fn run(folder: Path, work: concurrent fn() fails error.Error) {
  state_machine.run(
    Storage,
    folder,
    () => Memory {},
    execute: (edit saved, memory) => {
      saved = memory
      Done {}
    },
    look_up: (saved, _) => saved,
    serve: () => tasks.cancel_when(work, () => mailbox.serve(Saves, memory => write(memory))),
  )
}

fn write(memory: Memory) -> error.Error? {
  _ = state_machine.execute(Storage, memory) catch e {
    match e {
      error.Error(failure) => return failure
      NoRefusal(_) => panic("a save is never refused")
    }
  }

  none
}

pub fn load() -> Memory { state_machine.look_up(Storage, :everything) }

// If this fails, the memory may still be saved.
pub fn save(memory: Memory) {
  if tasks.limit_waits(save_limit, () => mailbox.call(Saves, memory)) is some(e) { fail e }
}
